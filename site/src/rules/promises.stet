// What every repair promises. These only define it, for the claims, and never run. The checks that
// do run are in repair.stet, and are kept apart from these so that one slip can't change both.
import ./guests { GuestId }
import ./parties
import ./plan { Plan }
import ./tables { Table }

// The guests, the menu, the pins and the tables are the same, apart from each table's chairs.
pub spec fn changes_only_seats_and_chairs(before: Plan, after: Plan) -> Bool {
  after.guests == before.guests
    and after.menu == before.menu
    and after.pinned == before.pinned
    and (every id, _ in after.tables { before.tables.has(id) })
    and every id, was in before.tables {
      after.tables.get(id) is some(now) and now == Table { ..was, chairs: now.chairs }
    }
}

// Adding or removing a chair respaces a table, which would carry a pinned guest along with it.
pub spec fn keeps_pinned_tables(before: Plan, after: Plan) -> Bool {
  every id in before.pinned {
    after.tables.get(before.seats[id].table) == before.tables.get(before.seats[id].table)
  }
}

pub spec fn keeps_everyone_seated(before: Plan, after: Plan) -> Bool {
  every id, _ in before.seats { after.seats.has(id) }
}

// Whoever is at a top table, on a chair or on a lap, is still at that table.
pub spec fn keeps_top_tables_guests(before: Plan, after: Plan) -> Bool {
  (every id, seat in before.seats {
    before.tables[seat.table].shape != :top or after.table_of(id) == seat.table
  })
    and every id, guest in before.guests {
      if guest.age == :baby and parties.whereabouts(before, id) is some(table) {
        before.tables[table].shape != :top or parties.whereabouts(after, id) == table
      }
    }
}

// Housemates who were found at one table, on chairs or on laps, are still found at one.
pub spec fn keeps_housemates_together(before: Plan, after: Plan) -> Bool {
  every id, _ in before.guests { keeps_housemates_of(before, after, id) }
}

pub spec fn keeps_housemates_of(before: Plan, after: Plan, id: GuestId) -> Bool {
  (was, now) = (parties.whereabouts(before, id), parties.whereabouts(after, id))
  every other, guest in before.guests {
    guest.household != before.guests[id].household
      or was is none
      or was != parties.whereabouts(before, other)
      or (now is not none and now == parties.whereabouts(after, other))
  }
}

// Those of a party who were waiting are all seated at one table, or none of them is seated.
pub spec fn seats_parties_whole(before: Plan, after: Plan) -> Bool {
  every id, _ in after.seats {
    before.seats.has(id) or every other, _ in before.guests {
      not belong_together(before, id, other)
        or before.seats.has(other)
        or after.table_of(other) == after.table_of(id)
    }
  }
}

// A latecomer joins someone of their household, if any of it was already seated.
pub spec fn seats_latecomers_with_party(before: Plan, after: Plan) -> Bool {
  every id, _ in after.seats {
    before.seats.has(id)
      or (every other, _ in before.seats { not belong_together(before, id, other) })
      or (any other, _ in before.seats {
        belong_together(before, id, other) and after.table_of(other) == after.table_of(id)
      })
  }
}

spec fn belong_together(plan: Plan, one: GuestId, other: GuestId) -> Bool {
  plan.guests.get(one) is some(first)
    and plan.guests.get(other) is some(second)
    and first.household == second.household
    and first.reply == :attending
    and first.age != :baby
    and second.reply == :attending
    and second.age != :baby
}
