// The room, seen from above.
import extra/zoomable { Zoomable }
import ../rules/room
import ../store
import ./colors { Legend }
import ./furniture { Furniture }

live bounds = room.bounds(store.plan)

pub view Floor() {
  <section class="floor" aria-label="The room">
    <div class="drawing">
      <Zoomable label="Floor plan" fills={true} most={5.0}>
        <svg viewBox="{@bounds.left} {@bounds.top} {@bounds.width} {@bounds.height}">
          for id in store.plan.tables.keys() key id { <Furniture id={id}/> }
        </svg>
      </Zoomable>
    </div>
    <Legend/>
  </section>
}
