// The circles of friends, and the dialog that changes one.
import icons { Icon }
import ../form_dialog { FormDialog }
import ../rules/circles { Circle }
import ../rules/edits
import ../rules/errands { Errand }
import ../rules/guests { GuestId }
import ../rules/plan { Refusal }
import ../seating/colors
import ../store
import ../wording
import ./guest_picker { GuestPicker }

// `opened` is none for a new circle.
data Draft { errand: Errand, opened: Circle? = none, name: Text = "", members: List<GuestId> = [] }

var draft: Draft? = none

live outsiders = store.plan.guests.keys().filter(id => {
  guest = store.plan.guests[id]
  guest.circles.is_empty() and guest.age == :adult and guest.reply != :declined
})

pub view CircleList() {
  <section class="wide">
    <header>
      <hgroup>
        <h2>"Circles"</h2>
        <p>
          "Everyone in a circle knows everyone else in it. That's how lonely guests are noticed."
        </p>
      </hgroup>
      <button on.click={@draft = Draft { errand: store.begin() }}>
        <Icon name={icons.plus}/>"Add a circle"
      </button>
    </header>
    <ul class="circles">
      for circle in circles.all(store.plan) { <CircleCard circle={circle}/> }
    </ul>
    if not @outsiders.is_empty() {
      <p class="note outsiders">"In no circle yet: {names_of(@outsiders)}."</p>
    }
    <CircleForm/>
  </section>
}

fn names_of(ids: [GuestId]) -> Text { ids.map(id => wording.full_name(store.plan, id)).join(", ") }

view CircleCard(circle: Circle) {
  <li class="circle tone-{colors.hue_of_circle(circle.name)}">
    <h3>{circle.name} " " <small>"{circle.members.size}"</small></h3>
    <button class="ghost icon small" aria-label="Change {circle.name}" on.click={open(circle)}>
      <Icon name={icons.pencil}/>
    </button>
    <p>{names_of(circle.members)}</p>
  </li>
}

fn open(circle: Circle) {
  errand = store.begin([:circle(circle.name)])
  @draft = Draft { errand, opened: circle, name: circle.name, members: circle.members }
}

fn save(entered: Draft) {
  joining = entered.members.filter(id => entered.opened is not some(it) or not it.members.has(id))
  is_saved = store.finish(entered.errand.also_for(errands.for_guests(joining)), it => {
    var circle = Circle { name: entered.name, members: entered.members }
    if entered.opened is some(opened) {
      all = circles.all(it.plan)
      current = all.first_where(other => other.name == opened.name) else fail Refusal.gone
      circle.members = edits.members(opened.members, entered.members, current.members)
    }

    circles.save(edit it.plan, circle, replaces: entered.opened?.name)
  })

  if is_saved { @draft = none }
}

fn remove(entered: Draft) {
  name = copy entered.opened?.name else return
  store.finish(
    entered.errand,
    it => circles.save(edit it.plan, Circle { name, members: [] }, replaces: name),
  )
}

view CircleForm() {
  if @draft is some(draft) {
    <FormDialog
      title={if draft.opened is none { "Add a circle" } else { "Change this circle" }}
      remove_label={if draft.opened is none { none } else { "Remove" }}
      can_save={not draft.name.is_blank() and not draft.members.is_empty()}
      on.save={save(draft)}
      on.remove={remove(draft)}
      on.close={@draft = none}
    >
      <label>
        "Name" <input autofocus maxlength="40" placeholder="University" value={edit draft.name}/>
      </label>
      <GuestPicker id="members" label="Who is in it" chosen={edit draft.members}/>
    </FormDialog>
  }
}
