// The check that a suggestion has to pass. The search in suggestions.stet can propose anything, but
// only this file can make a Repair, and only a Repair can be offered or accepted. What's promised
// is defined in promises.stet, and each check here is named for the harm that it looks for.
import ./guests { GuestId, HouseholdId }
import ./parties
import ./plan { Plan, Refusal, keeps_pins }
import ./promises
import ./tables { Table }

pub type Repair { pub readonly before: Plan, pub readonly after: Plan }
  claim promises.changes_only_seats_and_chairs(@before, @after)
  claim keeps_pins(@before, @after) and promises.keeps_pinned_tables(@before, @after)
  claim promises.keeps_everyone_seated(@before, @after)
  claim promises.keeps_top_tables_guests(@before, @after)
  claim promises.keeps_housemates_together(@before, @after)
  claim promises.seats_parties_whole(@before, @after)
  claim promises.seats_latecomers_with_party(@before, @after)

// It's none if going from one plan to the other would break a promise, and only then.
pub fn Repair.of(take before: Plan, take after: Plan) -> Repair? {
  claim (result is not none)
    == (promises.changes_only_seats_and_chairs(old before, old after)
      and keeps_pins(old before, old after)
      and promises.keeps_pinned_tables(old before, old after)
      and promises.keeps_everyone_seated(old before, old after)
      and promises.keeps_top_tables_guests(old before, old after)
      and promises.keeps_housemates_together(old before, old after)
      and promises.seats_parties_whole(old before, old after)
      and promises.seats_latecomers_with_party(old before, old after))
  claim if result is some(repair) { repair.before == old before and repair.after == old after }

  does_harm = before.pinned.any(id => disturbs_pin(before, after, id))
    or before.seats.any((id, _) => not after.seats.has(id))
    or changes_more_than_seating(before, after)
    or splits_waiting_party(before, after)
    or strands_latecomer(before, after)
    or parts_housemates(before, after)
    or before.guests.any((id, _) => leaves_top_table(before, after, id))

  if does_harm { none } else { Repair { before, after } }
}

// A repair that was worked out for an earlier plan is refused, since it would undo what came after.
pub fn Repair.apply(self, edit plan: Plan) {
  claim succeeds == (old plan == @before)
  claim if succeeds { plan == @after } else { identical(plan, old plan) }

  // These are the harms that accepting must never do, to the plan as it stands at that moment. It
  // never moves a pinned guest, or takes away anyone's chair.
  claim every id in (old plan).pinned { plan.seats.get(id) == (old plan).seats.get(id) }
  claim every id, _ in (old plan).seats { plan.seats.has(id) }

  // Nobody who has a chair is taken from a top table, or from a housemate who has one.
  claim every id, seat in (old plan).seats {
    (old plan).tables[seat.table].shape != :top or plan.seats[id].table == seat.table
  }

  claim every one, seat in (old plan).seats {
    every other, other_seat in (old plan).seats {
      seat.table != other_seat.table
        or (old plan).guests[one].household != (old plan).guests[other].household
        or plan.seats[one].table == plan.seats[other].table
    }
  }

  // Nor is a baby on a lap. Whose lap it is goes by the order of the guests, which `==` ignores, so
  // this needs them to be in the order that the repair was worked out for.
  claim if (old plan).guests.keys() == @before.guests.keys() {
    every id, guest in (old plan).guests {
      if guest.age == :baby and parties.whereabouts(old plan, id) is some(table) {
        ((old plan).tables[table].shape != :top or parties.whereabouts(plan, id) == table)
          and every other, housemate in (old plan).guests {
            housemate.household != guest.household
              or parties.whereabouts(old plan, other) != table
              or parties.whereabouts(plan, other) == parties.whereabouts(plan, id)
          }
      }
    }
  }

  if plan != @before { fail Refusal.gone }
  prove every id, seat in plan.seats {
    parties.whereabouts(@before, id) == seat.table
      and parties.whereabouts(@after, id) == @after.table_of(id)
  }

  prove every id, _ in plan.guests {
    plan.guests.keys() != @before.guests.keys()
      or parties.whereabouts(plan, id) == parties.whereabouts(@before, id)
  } by {
    if plan.guests.keys() == @before.guests.keys() { parties.is_found_alike(plan, @before, id) }
  }

  plan = copy @after
}

fn disturbs_pin(before: Plan, after: Plan, id: GuestId) -> Bool {
  seat = before.seats[id]
  not after.pinned.has(id)
    or after.seats.get(id) != seat
    or after.tables.get(seat.table) != before.tables.get(seat.table)
}

fn changes_more_than_seating(before: Plan, after: Plan) -> Bool {
  after.guests != before.guests
    or after.menu != before.menu
    or after.pinned != before.pinned
    or before.tables.any((id, _) => not after.tables.has(id))
    or after.tables.any((id, now) => {
      before.tables.get(id) is not some(was) or Table { ..now, chairs: was.chairs } != was
    })
}

fn splits_waiting_party(before: Plan, after: Plan) -> Bool {
  claim result != promises.seats_parties_whole(before, after)

  after.seats.any((id, seat) => {
    not before.seats.has(id) and before.guests.any((other, _) => {
      are_party(before, id, other)
        and not before.seats.has(other)
        and after.table_of(other) != seat.table
    })
  })
}

fn strands_latecomer(before: Plan, after: Plan) -> Bool {
  claim result != promises.seats_latecomers_with_party(before, after)

  after.seats.any((id, seat) => {
    not before.seats.has(id)
      and before.seats.any((other, _) => are_party(before, id, other))
      and not before.seats.any((other, _) => {
        are_party(before, id, other) and after.table_of(other) == seat.table
      })
  })
}

// Whether two guests are of one household, and both need a chair.
fn are_party(plan: Plan, one: GuestId, other: GuestId) -> Bool {
  plan.guests.get(one) is some(first)
    and plan.guests.get(other) is some(second)
    and first.household == second.household
    and first.needs_chair()
    and second.needs_chair()
}

fn leaves_top_table(before: Plan, after: Plan, id: GuestId) -> Bool {
  table = parties.whereabouts(before, id) else return false
  before.tables[table].shape == :top and parties.whereabouts(after, id) != table
}

// Finding a lap is slow, so this passes over the households in which nobody changes tables.
fn parts_housemates(before: Plan, after: Plan) -> Bool {
  require after.guests == before.guests
  claim result != promises.keeps_housemates_together(before, after)

  // The order of the guests decides whose lap it is.
  is_reordered = after.guests.keys() != before.guests.keys()
  stirred = stirred_households(before, after)
  for id, guest in before.guests {
    if is_reordered or stirred.has(guest.household) {
      if loses_housemate(before, after, id) { return true }
    } else {
      prove every other, housemate in before.guests {
        housemate.household != guest.household
          or parties.whereabouts(before, other) == parties.whereabouts(after, other)
      } by {
        if housemate.household == guest.household { parties.is_found_alike(before, after, other) }
      }

      prove promises.keeps_housemates_of(before, after, id)
    }
  }

  false
}

fn stirred_households(before: Plan, after: Plan) -> Set<HouseholdId> {
  claim every id, guest in before.guests {
    result.has(guest.household) or after.table_of(id) == before.table_of(id)
  }

  Set.of(before.guests.filter_map((id, guest) => {
    if after.table_of(id) != before.table_of(id) { guest.household } else { none }
  }))
}

// This can happen to a guest who isn't moved. A baby with no lap chosen goes to the first adult who
// has a chair, so seating a latecomer can take one to another table.
fn loses_housemate(before: Plan, after: Plan, id: GuestId) -> Bool {
  require before.guests.has(id)
  claim result != promises.keeps_housemates_of(before, after, id)

  was = parties.whereabouts(before, id) else return false
  now = parties.whereabouts(after, id) else return true
  parties.members(before, before.guests[id].household).any(other => {
    parties.whereabouts(before, other) == was and parties.whereabouts(after, other) != now
  })
}
