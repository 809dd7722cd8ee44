// The dialog that adds many guests at once.
import widgets/dialog
import widgets/toasts
import ../rules/errands { Errand }
import ../rules/guests { Guest, Reply }
import ../rules/typed_list { Mistake }
import ../store

const example = "Ada & Ben Okafor, Cleo (child), Dot (baby) #Cousins\nSam Ortiz & Jo Baker #Work #Choir\nIris Novak +1 #Choir"

// It's none while the dialog is closed.
var errand: Errand? = none

// What has been typed is kept if the dialog is closed, since it may be a long list.
var text = ""
var reply = Reply.attending

live lines = typed_list.read_lines(@text, @reply)
live is_readable = not @lines.any(line => line.is_unreadable())
live count = @lines.sum(line => line.members().size)

pub fn open() { @errand = store.begin() }

fn add(begun: Errand) {
  (added, news) = (copy @lines, "Added {@count.with_noun("guest", "guests")}.")
  if not store.finish(begun, it => typed_list.add_households(edit it.plan, added)) { return }
  toasts.show(news, kind: :success)
  (@errand, @text) = (none, "")
}

table advice(mistake: Mistake) -> Str {
  :bracket            => "Change what's in brackets to (child) or (baby), or take it out."
  :plus_sign          => "Write +1 for each guest with no name, and put & between names."
  :digit              => "Take the digits out of the name, or write +1 for a plus-one."
  :lone_age           => "Put a name just before (child) or (baby)."
  :lone_suffix        => "Put Jr, Sr, II, III or IV after the name that it belongs to."
  :lone_plus_one      => "Put the plus-one after the name of whoever is bringing them."
  :described_plus_one => "Give this guest a name, or take out what follows the plus-one."
}

pub view PasteForm() {
  begun = @errand else return

  <dialog.Dialog aria-label="Paste a list" on.close={@errand = none}>
    <form on.submit={add(begun)}>
      <h2>"Paste a list"</h2>
      <label>
        "One household on each line"
        <textarea autofocus placeholder={example} value={edit @text}></textarea>
        <small>
          "Put commas or & between names, (child), (baby) or +1 after one, and # before a circle."
        </small>
      </label>
      if not @is_readable { <UnreadableLines/> }
      if @count > 0 { <Households/> }
      <label>
        "Their reply"
        <select value={edit @reply}>
          for choice in Reply.all { <option value={choice.name}>{choice.label}</option> }
        </select>
      </label>
      <footer>
        <button type="button" on.click={@errand = none}>"Cancel"</button>
        <button class="primary" disabled={@count == 0 or not @is_readable}>
          "Add {@count.with_noun("guest", "guests")}"
        </button>
      </footer>
    </form>
  </dialog.Dialog>
}

// They're listed apart from the households, among which they could be scrolled out of sight.
view UnreadableLines() {
  <div class="unreadable">
    <p role="status">"Mend or remove these lines, and then the list can be added."</p>
    <ul aria-label="Unreadable lines">
      for line in @lines {
        :unreadable(mistake) = line.reading else continue
        <li><b>"Line {line.number}: "</b> <q>{line.text}</q> " {advice(mistake)}"</li>
      }
    </ul>
  </div>
}

view Households() {
  <ol aria-label="Households to add">
    for line in @lines {
      :household(members) = line.reading else continue
      <li value={line.number}>
        for at, guest in members key at {
          if at > 0 { ", " }
          <Member guest={guest}/>
        }
        for at, circle in members[0].circles key at {
          " " <span class="badge">{circle}</span>
        }
      </li>
    }
  </ol>
  <p class="note">
    "Check each " <b class="last-name">"last name"</b> ", since the seating list goes by it."
  </p>
}

view Member(guest: Guest) {
  {guest.first_name}
  if guest.last_name != "" {
    " " <b class="last-name" title="Last name">{guest.last_name}</b>
  }
  if guest.age != :adult { " ({guest.age.name})" }
}
