// The dialog that adds a guest, or changes one.
import text_search
import unicode
import extra/text_order
import widgets/combobox { MultiSelect, Option }
import widgets/toasts
import ../form_dialog { FormDialog }
import ../rules/circles
import ../rules/dishes { DishId }
import ../rules/edits
import ../rules/errands { Errand, Subject }
import ../rules/guests { Age, Guest, GuestId, HouseholdId, Name, Reply }
import ../rules/parties
import ../rules/plan { Plan, Refusal }
import ../store
import ../wording
import ./dish_select { DishSelect }
import ./replies

// The ids that a <select> chooses are plain numbers here. No household means a new one.
data Draft {
  errand: Errand,
  opened: (GuestId, Guest)? = none,
  title: Text = "Add a guest",
  first_name: Text = "",
  last_name: Text = "",
  household: Int? = none,
  age: Age = :adult,
  reply: Reply = :attending,
  circles: List<Text> = [],
  lap: Int? = none,
  dish: DishId? = none,
  dietary_note: Text = "",
}

var draft: Draft? = none
var lacks_name = false

pub fn add() { show(Draft { errand: store.begin() }) }

// A partner isn't put in the guest's circles, since they may not know anyone there.
pub fn add_partner(id: GuestId) {
  guest = store.plan.guests.get(id) else return
  show(Draft {
    errand: store.begin([:guest(id)]),
    title: "Add a partner for {guest.first_name}",
    household: Int(guest.household),
  })
}

pub fn open(id: GuestId) {
  guest = store.plan.guests.get(id) else return
  show(Draft {
    errand: store.begin([:guest(id)]),
    opened: (id, guest),
    title: "Change {guest.first_name}'s details",
    first_name: guest.first_name,
    last_name: guest.last_name,
    household: Int(guest.household),
    age: guest.age,
    reply: guest.reply,
    circles: guest.circles,
    lap: guest.lap.map(adult => Int(adult)),
    dish: guest.dish,
    dietary_note: guest.dietary_note,
  })
}

fn show(opened: Draft) { (@draft, @lacks_name) = (opened, false) }

// Returns false if the guest wasn't saved.
fn save() -> Bool {
  entered = copy (@draft else return false)
  first_name = Name.of(unicode.trim(entered.first_name)) else {
    @lacks_name = true
    Window.focus("first-name")
    return false
  }

  before = store.latest_plan()
  is_saved = replies.record(entered.errand.also_for(entered.chosen()), it => {
    guest = entered.guest_in(it.plan, first_name) else fail Refusal.gone
    if entered.opened is some((id, _)) {
      it.change_guest(id, guest)
    } else {
      _ = it.plan.add_guest(guest)
    }
  })

  if is_saved { say_if_dish_was_cleared(entered, first_name, before) }
  is_saved
}

// The guest that's saved is built inside the change, from the newest plan, and a change can't pass
// anything out. By now their dish has gone from the plan too. So they're built again here, from the
// plan as it was just before, to see which dish they would have had.
fn say_if_dish_was_cleared(entered: Draft, first_name: Name, before: Plan) {
  guest = entered.guest_in(before, first_name) else return
  why = wording.why_ruled_out(before, guest.dish, guest.age) else return
  toasts.show("{guest.first_name}'s dish was cleared, since {why}.")
}

// The household, the lap and the circles, where saving would set them. A dish isn't among them,
// since one that has gone is cleared instead.
fn Draft.chosen(self) -> List<Subject> {
  was = copy @opened?.1
  var chosen = List<Subject>()
  if @household.map(id => HouseholdId(id)) is some(id) and was?.household != id {
    chosen.push(:household(id))
  }

  if @age == :baby and @lap.map(id => GuestId(id)) is some(id) and was?.lap != id {
    chosen.push(:guest(id))
  }

  if was?.circles != @circles { chosen.append(@circles.map(name => Subject.circle(name))) }
  chosen
}

// The guest that saving would put in this plan. It's none if they've been removed from it.
fn Draft.guest_in(self, plan: Plan, first_name: Name) -> Guest? {
  guest = Guest {
    first_name,
    last_name: unicode.trim(@last_name),
    household: @household.map(id => HouseholdId(id)) else plan.unused_household(),
    age: @age,
    reply: @reply,
    circles: circles.spelled_as_before(plan, @circles),
    lap: @lap.map(id => GuestId(id)),
    dish: @dish,
    dietary_note: unicode.trim(@dietary_note),
  }

  (id, opened) = @opened else return guest
  edits.guest(opened, guest, try plan.guests.get(id))
}

fn save_and_close() {
  if save() { @draft = none }
}

fn save_and_go_on() {
  if not save() { return }
  household = store.plan.guests.values().last()?.household else panic("a guest was just added")
  saved = copy (@draft else return)
  show(Draft {
    ..saved,
    errand: store.begin(),
    title: "Add to the household",
    first_name: "",
    household: Int(household),
    age: :adult,
    dish: none,
    dietary_note: "",
  })

  Window.focus("first-name")
}

fn remove(entered: Draft) {
  (id, _) = entered.opened else return
  replies.record(entered.errand, it => it.remove_guest(id))
}

pub view GuestForm() {
  if @draft is some(draft) {
    <FormDialog
      title={draft.title}
      remove_label={if draft.opened is none { none } else { "Remove" }}
      on.save={save_and_close()}
      on.remove={remove(draft)}
      on.close={@draft = none}
    >
      <div class="pair">
        <label>
          "First name"
          <input
            id="first-name"
            autofocus
            autocomplete="off"
            maxlength="60"
            value={edit draft.first_name}
          />
        </label>
        <label>
          "Last name" <input autocomplete="off" maxlength="60" value={edit draft.last_name}/>
        </label>
      </div>
      if @lacks_name {
        <p class="alert danger" role="alert">"Give the guest a first name."</p>
      }
      <div class="pair">
        <label>
          "Age"
          <select value={edit draft.age}>
            for age in Age.all { <option value={age.name}>{age.label}</option> }
          </select>
        </label>
        <label>
          "Reply"
          <select value={edit draft.reply}>
            for reply in Reply.all { <option value={reply.name}>{reply.label}</option> }
          </select>
        </label>
      </div>
      <HouseholdField household={edit draft.household}/>
      if draft.age == :baby and draft.household is some(household) {
        <LapField household={HouseholdId(household)} lap={edit draft.lap}/>
      }
      <CirclesField chosen={edit draft.circles}/>
      <MealFields age={draft.age} dish={edit draft.dish} note={edit draft.dietary_note}/>
      view other_button() {
        <button type="button" class="ghost apart" on.click={save_and_go_on()}>
          "Save, and add a housemate"
        </button>
      }
    </FormDialog>
  }
}

// Each household's id and name, in order of name.
fn households() -> List<(Int, Text)> {
  var named = parties.by_household(store.plan, store.plan.guests.keys())
    .map((household, ids) => (Int(household), wording.capitalized(parties.name(store.plan, ids))))

  text_order.sort_by(edit named, ((_, name)) => name)
  named
}

view HouseholdField(edit household: Int?) {
  <label>
    "Household"
    <select value={edit @household}>
      <option value="">"A new household"</option>
      for (id, name) in households() key id { <option value="{id}">{name}</option> }
    </select>
  </label>
}

view LapField(household: HouseholdId, edit lap: Int?) {
  <label>
    "On whose lap"
    <select value={edit @lap}>
      <option value="">"Any adult of the household"</option>
      for id in parties.members(store.plan, household) key id {
        if store.plan.guests[id].age == :adult {
          <option value="{Int(id)}">{wording.full_name(store.plan, id)}</option>
        }
      }
    </select>
  </label>
}

// A dish that's ruled out stays in the draft until it's saved, in case the age is changed back.
view MealFields(age: Age, edit dish: DishId?, edit note: Text) {
  if age != :baby {
    <label>
      "Dish" <DishSelect id="guest-dish" dish={@dish} age={age} on.choose={@dish = value}/>
    </label>
  }
  if wording.why_ruled_out(store.plan, @dish, age) is some(why) {
    <p class="alert warning" role="status">"Saving will clear their dish, since {why}."</p>
  }
  <label>
    "Dietary note" <textarea rows="1" style.min-height="0" value={edit @note}></textarea>
  </label>
}

view CirclesField(edit chosen: List<Text>) {
  var query = ""
  live known = circles.all(store.plan).map(circle => copy circle.name)

  <div class="field">
    <label for="guest-circles">"Circles"</label>
    <MultiSelect
      id="guest-circles"
      allows_custom={true}
      no_options=""
      chosen={@chosen.map(as_option)}
      options={@known.filter(name => text_search.contains(name, @query)).map(as_option)}
      on.search={@query = value}
      on.change={@chosen = value.map(option => copy option.value)}
    />
    <small class="muted">
      "Groups who all know each other, such as “Choir”. Type a name to start one."
    </small>
  </div>
}

fn as_option(name: Text) -> Option { Option { value: name, label: name } }
