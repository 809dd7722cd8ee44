// Moving a seated guest's household, which its pinned members hold to their table.
part of placing

// `movers` are the members who were picked up, which leaves out any who were pinned.
pub fn drop_household(edit plan: Plan, household: HouseholdId, movers: [GuestId], spot: Spot) {
  spec table = spot.table_id()
  spec is_held = has_pin(old plan, household)
  spec is_held_elsewhere = any id in (old plan).pinned {
    (old plan).guests[id].household == household and (old plan).table_of(id) != table
  }

  claim keeps_pins(old plan, plan) and changes_only_seats(old plan, plan)
  claim if fails { identical(plan, old plan) }
  claim if is_held_elsewhere { fails }
  claim if succeeds { identical(plan, old plan) or are_at(plan, movers, table) }

  // Even if just one is free to move, they take nobody's chair.
  claim if is_held or movers.size > 1 { leaves_others(old plan, plan, movers) }

  // Nobody who shared a table with a pinned member is parted from them.
  claim every id in (old plan).pinned {
    every other, seat in (old plan).seats {
      (old plan).guests[id].household != household
        or (old plan).table_of(id) != seat.table
        or plan.table_of(other) == plan.table_of(id)
    }
  }

  // It's never refused if there's room, and no pin is in the way.
  claim if not is_held and can_drop(old plan, movers, spot) { succeeds }
  claim if not is_held_elsewhere and is_held and can_seat(old plan, movers, table) {
    succeeds or (spot is :chair(chosen) and not (old plan).has_chair(chosen))
  }

  pinned = pinned_members(plan, household)
  if pinned.is_empty() { return drop(edit plan, movers, spot) }
  if pinned.first_where(id => plan.table_of(id) != spot.table_id()) is some(in_the_way) {
    fail Refusal.pinned_housemate(in_the_way)
  }

  prove is_held and not is_held_elsewhere
  drop_party(edit plan, movers, spot)
}

pub fn unseat_household(edit plan: Plan, household: HouseholdId, movers: [GuestId]) {
  spec is_held = has_pin(old plan, household)
  claim if is_held { fails }
  claim if fails { identical(plan, old plan) }
  claim if succeeds {
    every id in movers {
      plan.guests[id].household != household or not plan.seats.has(id)
    }
  }

  claim if not is_held and (every id in movers { (old plan).is_free_to_move(id) }) { succeeds }
  claim leaves_others(old plan, plan, movers)

  if pinned_members(plan, household).first() is some(id) { fail Refusal.pinned_housemate(id) }
  unseat_all(edit plan, movers)
}

fn pinned_members(plan: Plan, household: HouseholdId) -> List<GuestId> {
  claim every id: GuestId {
    result.has(id) == (plan.pinned.has(id) and plan.guests[id].household == household)
  }

  parties.party(plan, household).filter(id => plan.pinned.has(id))
}

spec fn has_pin(plan: Plan, household: HouseholdId) -> Bool {
  any id in plan.pinned { plan.guests[id].household == household }
}
