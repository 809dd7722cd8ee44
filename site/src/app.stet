// A seating planner for a wedding. The rules are in rules/, and what's saved is in store.stet.
import widgets/shortcuts { Command }
import widgets/toasts
import widgets/tooltips
import ./guests/guest_form { GuestForm }
import ./masthead { Masthead }
import ./seating/hand
import ./seating/screen { Seating }
import ./store { Direction }

const commands = [
  Command { id: Direction.back, label: "Undo", keys: "mod+z" },
  Command { id: Direction.forward, label: "Redo", keys: "mod+shift+z" },
  Command { id: Direction.forward, label: "Redo", keys: "mod+y" },
]

var listener = shortcuts.Listener()

fn press(event: KeyEvent) {
  if event.key == "Escape" { hand.let_go() }
  if @listener.press(event, commands) is some(direction) { store.step(direction) }
}

view Page() {
  <div class="app" on.keydown={press(event)}>
    <Masthead/>
    <main><Seating/></main>
    <GuestForm/>
    <toasts.ToastList/>
    <tooltips.Tooltips/>
  </div>
}
