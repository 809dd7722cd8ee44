// A seating planner for a wedding. The rules are in rules/, and what's saved is in store.stet.
import widgets/shortcuts { Command }
import widgets/tabs
import widgets/toasts
import widgets/tooltips
import ./guests/guest_form { GuestForm }
import ./guests/guest_list { GuestList }
import ./masthead { Masthead }
import ./navigation
import ./print/printing { Printing }
import ./print/sheet { OnPaper }
import ./seating/hand
import ./seating/screen { Seating }
import ./store { Direction }
import ./ties/ties { Ties }

const commands = [
  Command { id: Direction.back, label: "Undo", keys: "mod+z" },
  Command { id: Direction.forward, label: "Redo", keys: "mod+shift+z" },
  Command { id: Direction.forward, label: "Redo", keys: "mod+y" },
]

var listener = shortcuts.Listener()

fn press(event: KeyEvent) {
  if event.key == "Escape" { hand.let_go() }
  if @listener.press(event, commands) is some(direction) { store.step(direction) }
}

view Page() {
  <div on.keydown={press(event)}>
    <div class="app">
      <Masthead/>
      <tabs.Panel id="screens" class="screen" key={navigation.screen}>
        match navigation.screen {
          :seating => <Seating/>
          :guests => <GuestList/>
          :ties => <Ties/>
          :print => <Printing/>
        }
      </tabs.Panel>
      <GuestForm/>
      <toasts.ToastList/>
      <tooltips.Tooltips/>
    </div>
    <OnPaper printout={printing.chosen}/>
  </div>
}
