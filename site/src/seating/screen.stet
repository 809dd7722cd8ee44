// The main screen: who is waiting, the room, and what's worth a look.
import extra/panes { Pane, Panes }
import ./arranging
import ./awaited { Awaited }
import ./concern_list { ConcernList }
import ./floor { Floor }
import ./guest_menu { GuestMenu }
import ./hand
import ./table_form { TableForm }
import ./waiting { Waiting }

const layout = [
  Pane { label: "Waiting guests", size: 250, least: 200, collapses: true },
  Pane { label: "The room", least: 320 },
  Pane { label: "Worth a look", size: 310, least: 240, collapses: true },
]

const narrow_screen = "(max-width: 860px)"

var is_narrow = Window.matches_media(narrow_screen)

task follow_width {
  loop {
    await Window.wait_for(["resize"])
    @is_narrow = Window.matches_media(narrow_screen)
  }
}

pub view Seating() {
  <main
    class="seating"
    on.touchmove={if hand.is_dragging or arranging.is_dragging { event.prevent_default() }}
  >
    if @is_narrow {
      <div class="room"><Floor/></div>
      <ConcernList/>
      <Waiting/>
      <Awaited/>
    } else {
      <Panes panes={layout}>
        view pane(index) {
          match index {
            0 => <div class="side"><Waiting/><Awaited/></div>
            1 => <Floor/>
            else => <ConcernList/>
          }
        }
      </Panes>
    }
    <hand.Ghost/>
    <GuestMenu/>
    <TableForm/>
  </main>
}
