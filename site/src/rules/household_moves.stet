// Moving a seated guest's household, which its pinned members hold to their table.
part of placing

// `movers` are the members who weren't pinned when the household was picked up.
pub fn drop_household(edit plan: Plan, movers: [GuestId], spot: Spot) {
  spec table = spot.table_id()
  spec is_held = any id in (old plan).pinned { is_housemate(old plan, id, movers) }
  spec is_held_elsewhere = any id in (old plan).pinned {
    is_housemate(old plan, id, movers) and (old plan).table_of(id) != table
  }

  claim keeps_pins(old plan, plan) and changes_only_seats(old plan, plan)
  claim if fails { identical(plan, old plan) }
  claim if is_held_elsewhere { fails }
  claim if succeeds { identical(plan, old plan) or are_at(plan, movers, table) }

  // Even if just one is free to move, they take nobody's chair.
  claim if is_held or movers.size > 1 { leaves_others(old plan, plan, movers) }

  // Nobody who shared a table with a pinned housemate is parted from them.
  claim every id in (old plan).pinned {
    every other, seat in (old plan).seats {
      not is_housemate(old plan, id, movers)
        or (old plan).guests[other].household != (old plan).guests[id].household
        or (old plan).table_of(id) != seat.table
        or plan.table_of(other) == plan.table_of(id)
    }
  }

  // It's never refused if there's room, and no pin is in the way.
  claim if not is_held and can_drop(old plan, movers, spot) { succeeds }
  claim if not is_held_elsewhere and is_held and can_seat(old plan, movers, table) {
    succeeds or (spot is :chair(chosen) and not (old plan).has_chair(chosen))
  }

  drop(edit plan, movers, spot)
}

pub fn unseat_household(edit plan: Plan, movers: [GuestId]) {
  spec is_held = any id in (old plan).pinned { is_housemate(old plan, id, movers) }
  claim if fails {
    identical(plan, old plan)
  } else {
    every id in movers { not plan.seats.has(id) }
  }

  claim if is_held { fails }
  claim if not is_held and (every id in movers { (old plan).is_free_to_move(id) }) { succeeds }
  claim leaves_others(old plan, plan, movers)

  unseat_all(edit plan, movers)
}

spec fn is_housemate(plan: Plan, id: GuestId, movers: [GuestId]) -> Bool {
  any mover in movers {
    plan.guests.get(mover)?.household == plan.guests[id].household
  }
}
