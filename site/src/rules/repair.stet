// What a suggestion may and may not do. The search in suggestions.stet can propose anything, but
// only this file can make a Repair, and only a Repair can be offered or accepted.
import ./guests { GuestId, HouseholdId }
import ./parties
import ./plan { Plan, Refusal, keeps_pins }
import ./tables { Table }

pub type Repair { pub readonly before: Plan, pub readonly after: Plan }
  claim keeps_pins(@before, @after) and leaves_pinned_tables(@before, @after)
  claim keeps_everyone_seated(@before, @after) and keeps_top_tables_guests(@before, @after)
  claim splits_no_party(@before, @after) and strands_no_latecomer(@before, @after)
  claim changes_only_seats_and_chairs(@before, @after) and parts_no_housemates(@before, @after)

// The guests, the menu, the pins and the tables are the same, apart from each table's chairs.
pub spec fn changes_only_seats_and_chairs(before: Plan, after: Plan) -> Bool {
  after.guests == before.guests
    and after.menu == before.menu
    and after.pinned == before.pinned
    and (every id, _ in after.tables { before.tables.has(id) })
    and every id, was in before.tables {
      after.tables.get(id) is some(now) and now == Table { ..was, chairs: now.chairs }
    }
}

// Adding or removing a chair respaces a table, which would carry a pinned guest along with it.
spec fn leaves_pinned_tables(before: Plan, after: Plan) -> Bool {
  every id in before.pinned {
    after.tables.get(before.seats[id].table) == before.tables.get(before.seats[id].table)
  }
}

spec fn keeps_everyone_seated(before: Plan, after: Plan) -> Bool {
  every id, _ in before.seats { after.seats.has(id) }
}

// Whoever is at a top table, on a chair or on a lap, is still at that table.
spec fn keeps_top_tables_guests(before: Plan, after: Plan) -> Bool {
  (every id, seat in before.seats {
    before.tables[seat.table].shape != :top or after.table_of(id) == seat.table
  })
    and every id, guest in before.guests {
      if guest.age == :baby and parties.whereabouts(before, id) is some(table) {
        before.tables[table].shape != :top or parties.whereabouts(after, id) == table
      }
    }
}

// Housemates who shared a table still do, and those who were waiting are seated together.
spec fn splits_no_party(before: Plan, after: Plan) -> Bool {
  every id, _ in after.seats {
    every other, _ in before.guests {
      not belong_together(before, id, other)
        or before.table_of(other) != before.table_of(id)
        or after.table_of(other) == after.table_of(id)
    }
  }
}

// Housemates who were found at one table, on chairs or on laps, are still found at one.
spec fn parts_no_housemates(before: Plan, after: Plan) -> Bool {
  every one, first in before.guests {
    every other, second in before.guests {
      first.household != second.household or stay_together(before, after, one, other)
    }
  }
}

spec fn stay_together(before: Plan, after: Plan, one: GuestId, other: GuestId) -> Bool {
  (was, now) = (parties.whereabouts(before, one), parties.whereabouts(after, one))
  was is none
    or was != parties.whereabouts(before, other)
    or (now is not none and now == parties.whereabouts(after, other))
}

// A latecomer joins someone of their household, if any of it was already seated.
spec fn strands_no_latecomer(before: Plan, after: Plan) -> Bool {
  every id, _ in after.seats {
    before.seats.has(id)
      or (every other, _ in before.seats { not belong_together(before, id, other) })
      or (any other, _ in before.seats {
        belong_together(before, id, other) and after.table_of(other) == after.table_of(id)
      })
  }
}

// This is kept apart from `are_party`, which the check uses, so that one slip can't change both.
spec fn belong_together(plan: Plan, one: GuestId, other: GuestId) -> Bool {
  plan.guests.get(one) is some(first)
    and plan.guests.get(other) is some(second)
    and first.household == second.household
    and first.reply == :attending
    and first.age != :baby
    and second.reply == :attending
    and second.age != :baby
}

// Whether two guests are of one household, and both need a chair.
fn are_party(plan: Plan, one: GuestId, other: GuestId) -> Bool {
  plan.guests.get(one) is some(first)
    and plan.guests.get(other) is some(second)
    and first.household == second.household
    and first.needs_chair()
    and second.needs_chair()
}

// It's none if going from one plan to the other would break a rule, and only then.
pub fn Repair.of(take before: Plan, take after: Plan) -> Repair? {
  claim (result is not none)
    == (keeps_pins(old before, old after)
      and leaves_pinned_tables(old before, old after)
      and keeps_everyone_seated(old before, old after)
      and keeps_top_tables_guests(old before, old after)
      and splits_no_party(old before, old after)
      and parts_no_housemates(old before, old after)
      and strands_no_latecomer(old before, old after)
      and changes_only_seats_and_chairs(old before, old after))
  claim if result is some(repair) { repair.before == old before and repair.after == old after }

  is_gentle = before.pinned.all(id => stays_put(before, after, id))
    and before.seats.all((id, _) => after.seats.has(id))
    and after.guests == before.guests
    and after.menu == before.menu
    and after.pinned == before.pinned
    and has_same_tables(before, after)
    and after.seats.all((id, _) => stays_with_party(before, after, id))
    and before.guests.all((id, _) => not leaves_top_table(before, after, id))
    and babies_stay(before, after)

  if not is_gentle { return none }
  prove splits_no_party(before, after)
  proof babies_are_enough(before, after)
  Repair { before, after }
}

// Those who have chairs are kept together already, so it's only the babies who need looking at.
proof fn babies_are_enough(before: Plan, after: Plan) {
  require after.guests == before.guests
  require keeps_everyone_seated(before, after) and splits_no_party(before, after)
  require every baby in parties.babies(before) { stays_with_housemates(before, after, baby) }
  claim parts_no_housemates(before, after)

  prove every id, _ in before.guests {
    parties.babies(before).has(id)
      or (parties.whereabouts(before, id) == before.table_of(id)
        and parties.whereabouts(after, id) == after.table_of(id))
  }
}

fn stays_put(before: Plan, after: Plan, id: GuestId) -> Bool {
  seat = before.seats[id]
  after.pinned.has(id)
    and after.seats.get(id) == seat
    and after.tables.get(seat.table) == before.tables.get(seat.table)
}

fn has_same_tables(before: Plan, after: Plan) -> Bool {
  before.tables.all((id, _) => after.tables.has(id)) and after.tables.all((id, now) => {
    before.tables.get(id) is some(was) and Table { ..now, chairs: was.chairs } == was
  })
}

fn leaves_top_table(before: Plan, after: Plan, id: GuestId) -> Bool {
  table = parties.whereabouts(before, id) else return false
  before.tables[table].shape == :top and parties.whereabouts(after, id) != table
}

// Finding a lap is slow, so this passes over the households in which nobody changes tables.
fn babies_stay(before: Plan, after: Plan) -> Bool {
  require after.guests == before.guests
  claim result
    == every baby in parties.babies(before) { stays_with_housemates(before, after, baby) }

  // The order of the guests decides whose lap it is.
  is_reordered = after.guests.keys() != before.guests.keys()
  stirred = stirred_households(before, after)
  for baby in parties.babies(before) {
    if is_reordered or stirred.has(before.guests[baby].household) {
      if not stays_with_housemates(before, after, baby) { return false }
    } else {
      prove every id, guest in before.guests {
        guest.household != before.guests[baby].household
          or parties.whereabouts(after, id) == parties.whereabouts(before, id)
      } by {
        if guest.household == before.guests[baby].household {
          parties.is_found_alike(before, after, id)
        }
      }

      prove stays_with_housemates(before, after, baby)
    }
  }

  true
}

fn stirred_households(before: Plan, after: Plan) -> List<HouseholdId> {
  claim every id, guest in before.guests {
    result.has(guest.household) or after.table_of(id) == before.table_of(id)
  }

  before.guests.filter_map((id, guest) => {
    if after.table_of(id) != before.table_of(id) { guest.household } else { none }
  })
}

// A baby with no lap chosen goes to the first adult who has a chair, so a latecomer can take one.
fn stays_with_housemates(before: Plan, after: Plan, baby: GuestId) -> Bool {
  require before.guests.has(baby)
  claim result == every other, guest in before.guests {
    guest.household != before.guests[baby].household or stay_together(before, after, baby, other)
  }

  was = parties.whereabouts(before, baby) else return true
  now = parties.whereabouts(after, baby) else return false
  parties.members(before, before.guests[baby].household).all(other => {
    parties.whereabouts(before, other) != was or parties.whereabouts(after, other) == now
  })
}

fn stays_with_party(before: Plan, after: Plan, id: GuestId) -> Bool {
  (was, now) = (before.table_of(id), after.table_of(id))

  // If a housemate has left this guest, it's found when that housemate's turn comes.
  if was == now { return true }
  keeps_company = before.guests.all((other, _) => {
    not are_party(before, id, other)
      or before.table_of(other) != was
      or after.table_of(other) == now
  })

  keeps_company and (was is not none or joins_party(before, after, id))
}

fn joins_party(before: Plan, after: Plan, id: GuestId) -> Bool {
  before.seats.all((other, _) => not are_party(before, id, other))
    or before.seats.any((other, _) => {
      are_party(before, id, other) and after.table_of(other) == after.table_of(id)
    })
}

// A repair that was worked out for an earlier plan is refused, since it would undo what came after.
pub fn Repair.apply(self, edit plan: Plan) {
  claim succeeds == (old plan == @before)
  claim if succeeds { plan == @after } else { identical(plan, old plan) }

  // These are the harms that accepting must never do, to the plan as it stands at that moment.
  claim every id in (old plan).pinned { plan.seats.get(id) == (old plan).seats.get(id) }
  claim every id, _ in (old plan).seats { plan.seats.has(id) }
  claim every id, seat in (old plan).seats {
    (old plan).tables[seat.table].shape != :top or plan.seats[id].table == seat.table
  }

  claim every one, seat in (old plan).seats {
    every other, other_seat in (old plan).seats {
      seat.table != other_seat.table
        or (old plan).guests[one].household != (old plan).guests[other].household
        or plan.seats[one].table == plan.seats[other].table
    }
  }

  if plan != @before { fail Refusal.gone }
  prove every one, _ in plan.seats {
    every other, _ in plan.seats {
      plan.guests[one].household != plan.guests[other].household
        or belong_together(@before, one, other)
    }
  }

  plan = copy @after
}
