// The room, seen from above.
import icons { Icon }
import extra/zoomable { Zoom, Zoomable }
import ../store
import ./advice
import ./colors { Legend }
import ./finder { Finder }
import ./furniture { Furniture }
import ./hand
import ./marks { Marks }
import ./panning
import ./table_form

pub view Floor() {
  <section class="floor" id="floor" aria-label="The room">
    <Toolbar/>
    <div class="drawing" id="drawing" on.pointerenter={advice.point_at(none)}>
      if store.plan.tables.is_empty() {
        <div class="bare">
          <h2>"The room is empty"</h2>
          <p class="muted">"Add your tables, and drag them to where they'll stand on the day."</p>
          <button class="primary" on.click={table_form.add()}>"Add the first table"</button>
        </div>
      } else {
        <Drawing/>
      }
    </div>
    <Legend/>
  </section>
}

view Drawing() {
  var zoom = Zoom()

  action show_focus() {
    restart if running

    @zoom = panning.to_focus(@zoom) else return

    // On a phone, the browser scrolls the page toward where the focus was before the pan.
    _ = await Window.next_frame()
    Window.scroll_into_view("drawing")
  }

  <Zoomable label="Floor plan" zoom={edit @zoom} fills={true} most={5.0} on.focusin={show_focus()}>
    <svg
      class="plan"
      viewBox="{hand.bounds.left} {hand.bounds.top} {hand.bounds.width} {hand.bounds.height}"
    >
      <rect
        id="room"
        x={hand.bounds.left}
        y={hand.bounds.top}
        width={hand.bounds.width}
        height={hand.bounds.height}
      />
      for id in store.plan.tables.keys() key id { <Furniture id={id}/> }
      <Marks/>
    </svg>
  </Zoomable>
}

view Toolbar() {
  <div class="toolbar">
    if hand.is_choosing {
      <p class="prompt" role="status">"Choose a chair or a table for " <b>{hand.held_name}</b></p>
      <button class="small" on.click={hand.let_go()}>"Cancel"</button>
    } else {
      <span class="muted wide-only">"Drag"</span>
      <div class="segmented" role="group" aria-label="What a drag moves">
        <button
          class="small"
          aria-pressed={hand.drags_households}
          on.click={hand.set_drags_households(true)}
        >
          "Households"
        </button>
        <button
          class="small"
          aria-pressed={not hand.drags_households}
          on.click={hand.set_drags_households(false)}
        >
          "One guest"
        </button>
      </div>
      <Finder class="finder"/>
      <button class="small" on.click={table_form.add()}>
        <Icon name={icons.plus}/>"Add a table"
      </button>
    }
  </div>
}
