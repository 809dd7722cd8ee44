// The guests who have no chair yet.
import icons { Icon }
import widgets/toasts
import ../rules/guests { GuestId }
import ../rules/parties
import ../rules/welcome
import ../store
import ../wording
import ./advice
import ./colors
import ./finder
import ./hand { Handful }

live unseated = store.plan.unseated()

pub view Waiting() {
  <section class="waiting" id="waiting" class.receiving={hand.is_dragging} aria-label="Unseated">
    <header class="panel-heading">
      <h2>"Unseated " <span class="badge">"{@unseated.size}"</span></h2>
      if not @unseated.is_empty() and not store.plan.tables.is_empty() {
        <button class="small" on.click={seat_everyone()}>
          <Icon name={icons.sparkles}/>"Seat all"
        </button>
      }
    </header>
    if store.plan.guests.is_empty() {
      <p class="note">"Add people under Guests, and they'll wait here for a chair."</p>
    } else if @unseated.is_empty() {
      <p class="note">"Everyone who is coming has a chair. Drag a guest here to unseat them."</p>
    } else {
      <p class="note">"Drag a household or one name to a table, or click it and then a chair."</p>
    }
    <ul tabindex="-1">
      for _, ids in parties.by_household(store.plan, @unseated) key Int(ids[0]) {
        <Party ids={ids}/>
      }
    </ul>
  </section>
}

view Party(ids: List<GuestId>) {
  name = parties.name(store.plan, ids)

  <li class="party" class.lifted={ids.all(id => hand.movers.has(id))}>
    <button
      class="plain grip"
      aria-label="Seat {name}"
      on.pointerdown={hand.press(Handful { ids }, event)}
      on.click={choose_for(ids)}
    >
      <Icon name={icons.grip_vertical}/>
      {wording.capitalized(name)}
    </button>
    <button
      class="ghost icon small suggest"
      aria-label="Suggest a table for {name}"
      data-tip="Suggest a table"
      on.click={advice.open(:waiting(store.plan.guests[ids[0]].household))}
    >
      <Icon name={icons.lightbulb}/>
    </button>
    <div class="names">
      for id in ids key Int(id) { <Name id={id}/> }
      for baby in parties.babies(store.plan) key Int(baby) {
        if parties.lap_of(store.plan, store.plan.guests[baby]) is some(adult) and ids.has(adult) {
          <small>"{wording.short_name(store.plan, baby)}, on a lap"</small>
        }
      }
    </div>
  </li>
}

view Name(id: GuestId) {
  guest = store.plan.guests.get(id) else return

  <button
    class="plain name tone-{colors.hue_of(guest)}"
    class.faded={finder.is_passed_over(guest)}
    aria-label="Seat only {guest.full_name()}"
    on.pointerdown={hand.press(Handful { ids: [id] }, event)}
    on.click={choose_for([id])}
  >
    {guest.first_name}
    if guest.age == :child { <small>" child"</small> }
  </button>
}

// On a phone, the room may be off the screen.
fn choose_for(ids: List<GuestId>) {
  hand.pick_up(Handful { ids })
  Window.scroll_into_view("floor")
}

fn seat_everyone() {
  waited = @unseated.size
  if welcome.seat_everyone(store.wedding) is some(repair) { store.change(it => it.accept(repair)) }
  left = @unseated.size
  toasts.show(
    if left == 0 {
      "Seated {waited.with_noun("guest", "guests")}."
    } else {
      "Seated {waited - left} of {waited}. The rest don't fit without splitting a party, moving someone or risking a feud."
    }
  )
}
