// The dialog that adds many guests at once.
import widgets/dialog
import widgets/toasts
import ../rules/guests { Guest, Reply }
import ../rules/typed_list
import ../store

const example = "Ada & Ben Okafor, Cleo (child), Dot (baby) #Cousins\nSam Ortiz & Jo Baker #Work #Choir\nIris Novak #Choir"

var is_open = false

// What has been typed is kept if the dialog is closed, since it may be a long list.
var text = ""
var reply = Reply.attending

live households = typed_list.read_households(@text, @reply)
live count = @households.sum(members => members.size)

pub fn open() { @is_open = true }

fn add() {
  (added, news) = (copy @households, "Added {@count.with_noun("guest", "guests")}.")
  if not store.change(it => typed_list.add_households(edit it.plan, added)) { return }
  toasts.show(news, kind: :success)
  (@is_open, @text) = (false, "")
}

fn described(guest: Guest) -> Text {
  if guest.age == :adult { guest.full_name() } else { "{guest.full_name()} ({guest.age.name})" }
}

pub view PasteForm() {
  if not @is_open { return }

  <dialog.Dialog aria-label="Paste a list" on.close={@is_open = false}>
    <form on.submit={add()}>
      <h2>"Paste a list"</h2>
      <label>
        "One household on each line"
        <textarea autofocus placeholder={example} value={edit @text}></textarea>
        <small>
          "Put commas or & between names, (child) or (baby) after one, and # before a circle."
        </small>
      </label>
      if @count > 0 {
        <ol aria-label="Households to add">
          for i, members in @households key i {
            <li>
              {members.map(described).join(", ")}
              for at, circle in members[0].circles key at {
                " " <span class="badge">{circle}</span>
              }
            </li>
          }
        </ol>
      }
      <label>
        "Their reply"
        <select value={edit @reply}>
          for choice in Reply.all { <option value={choice.name}>{choice.label}</option> }
        </select>
      </label>
      <footer>
        <button type="button" on.click={@is_open = false}>"Cancel"</button>
        <button class="primary" disabled={@count == 0}>
          "Add {@count.with_noun("guest", "guests")}"
        </button>
      </footer>
    </form>
  </dialog.Dialog>
}
