// Changes to the guest list, and the offer of a repair that follows one.
import widgets/toasts
import ../navigation
import ../rules/concerns { Concern }
import ../rules/errands { Errand }
import ../rules/guests { Guest, GuestId, Reply }
import ../rules/plan { Refusal }
import ../rules/wedding { Wedding }
import ../seating/advice
import ../store
import ../wording

// Makes a change, and brings up the weightiest concern that it raises.
pub fn record(errand: Errand, make_change: pure fn(edit Wedding) fails Refusal) -> ignorable Bool {
  before = copy advice.outstanding
  if not store.finish(errand, make_change) { return false }

  // Until the seating has begun, there's nothing to repair.
  if not store.plan.seats.is_empty()
      and advice.outstanding.first_where(it => not before.has(it)) is some(raised) {
    bring_up(raised)
  }

  true
}

pub fn set(ids: List<GuestId>, reply: Reply) {
  record(store.begin(errands.for_guests(ids)), it => {
    for id in ids {
      guest = copy it.plan.guests.get(id) else fail Refusal.gone
      it.change_guest(id, Guest { ..guest, reply })
    }
  })
}

action bring_up(concern: Concern) {
  restart if running

  if navigation.screen != :seating {
    news = "{wording.headline(store.plan, concern)}."
    if not await toasts.show_with_button(news, "See repairs") { return }
    navigation.go_to(:seating)
  }

  advice.open(concern)
}
