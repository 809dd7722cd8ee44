// What's worth a second look in a plan.
import json { Json }
import ./guests { Guest, GuestId, HouseholdId }
import ./parties
import ./plan { Plan }
import ./tables { TableId }
import ./waving { is_waved_away, wave_away }
import ./wedding { Feud, Wedding }

pub type Nearness = same_table | adjoining_tables

pub type Concern =
  | feud(one: GuestId, other: GuestId, nearness: Nearness)
  | child_alone(child: GuestId, table: TableId)
  | no_lap(baby: GuestId)
  | lonely(guest: GuestId, table: TableId)
  | split(HouseholdId)                        // It's at more than one table.
  | scattered(HouseholdId)                    // It's at one table, but not side by side.
  | waiting(HouseholdId)                      // Some or all of it is unseated.
  | empty_chairs(table: TableId, count: Int)  // They were left by guests who canceled.

pub Concern is Json

// How much a concern matters. Repairs are chosen to bring the total down.
pub table weight(concern: Concern) -> Int {
  :feud(_, _, :same_table)       => 120
  :child_alone(_, _)             => 100
  :waiting(_)                    => 90
  :feud(_, _, :adjoining_tables) => 70
  :no_lap(_)                     => 60
  :split(_)                      => 50
  :lonely(_, _)                  => 30
  :scattered(_)                  => 10
  :empty_chairs(_, count)        => count
}

// What each concern means. It's kept apart from the code that finds them, so that one slip can't
// change both.
pub spec fn is_real(wedding: Wedding, concern: Concern) -> Bool {
  plan = wedding.plan
  match concern {
    :feud(one, other, near) => (any feud in wedding.feuds {
      feud.one == one and feud.other == other
    }) and sit_near(plan, one, other, near)
    :child_alone(id, table) => is_child_alone(plan, id, table)
    :no_lap(id) => has_no_lap(plan, id)
    :lonely(id, table) => is_lonely(plan, id, table)
    :split(household) => is_split(plan, household)
    :waiting(household) => is_waiting(plan, household)
    :scattered(_) | :empty_chairs(_, _) => false
  }
}

// These two have no definition here, and are compared with a model in concerns.tests instead.
pub spec fn is_only_tested(concern: Concern) -> Bool {
  concern is :scattered(_) | :empty_chairs(_, _)
}

spec fn sit_near(plan: Plan, one: GuestId, other: GuestId, near: Nearness) -> Bool {
  parties.whereabouts(plan, one) is some(here)
    and parties.whereabouts(plan, other) is some(there)
    and match near {
      :same_table => here == there
      :adjoining_tables => here != there and plan.tables[here].adjoins(plan.tables[there])
    }
}

spec fn is_child_alone(plan: Plan, id: GuestId, table: TableId) -> Bool {
  plan.seats.get(id)?.table == table
    and plan.guests[id].age == :child
    and every other, seat in plan.seats {
      seat.table != table
        or plan.guests[other].age != :adult
        or plan.guests[other].household != plan.guests[id].household
    }
}

spec fn has_no_lap(plan: Plan, id: GuestId) -> Bool {
  plan.guests.get(id) is some(baby)
    and baby.age == :baby
    and baby.reply == :attending
    and every other, _ in plan.guests { not parties.can_hold(plan, other, baby) }
}

spec fn is_lonely(plan: Plan, id: GuestId, table: TableId) -> Bool {
  plan.seats.get(id)?.table == table
    and plan.guests[id].age == :adult
    and every other, seat in plan.seats {
      other == id or seat.table != table or not plan.guests[id].knows(plan.guests[other])
    }
}

spec fn is_split(plan: Plan, household: HouseholdId) -> Bool {
  any one, here in plan.seats {
    any other, there in plan.seats {
      plan.guests[one].household == household
        and plan.guests[other].household == household
        and here.table != there.table
    }
  }
}

spec fn is_waiting(plan: Plan, household: HouseholdId) -> Bool {
  any id, guest in plan.guests {
    guest.household == household
      and guest.reply == :attending
      and guest.age != :baby
      and not plan.seats.has(id)
  }
}

// The weightiest come first.
pub fn find(wedding: Wedding) -> List<Concern> {
  // Nothing goes unnoticed, and there are no false alarms.
  claim every concern: Concern {
    is_only_tested(concern) or result.has(concern) == is_real(wedding, concern)
  }

  // Nothing is there twice, though a backup that was written by hand could repeat a feud.
  claim if wedding.feuds.is_empty() { result.all_distinct(it => it) }

  var found = feuds(wedding) + about_guests(wedding.plan) + about_households(wedding.plan)
  found.append(babies_without_laps(wedding.plan) + empty_chairs(wedding))
  found.sorted_by(concern => -weight(concern))
}

// Those that the couple haven't said are fine.
pub fn outstanding(wedding: Wedding) -> List<Concern> {
  claim every concern in find(wedding) { result.has(concern) != is_waved_away(wedding, concern) }
  claim every concern: Concern {
    is_only_tested(concern)
      or result.has(concern) == (is_real(wedding, concern) and not is_waved_away(wedding, concern))
  }

  // No other kind of flag comes back while it's true.
  claim every concern in find(wedding) {
    concern is :child_alone(_, _) | :split(_)
      or result.has(concern) != wedding.waved_away.has(concern)
  }

  find(wedding).filter(concern => not is_waved_away(wedding, concern))
}

// A whole household that's waiting is already in the Unseated list, and there may be dozens.
pub fn is_routine(plan: Plan, concern: Concern) -> Bool {
  claim result
    == (concern is :waiting(household)
      and every id, _ in plan.seats { plan.guests[id].household != household })

  concern is :waiting(household)
    and not parties.party(plan, household).any(id => plan.seats.has(id))
}

// Whether a concern that's waved away would be flagged in a later plan, however that came about.
// It's here for its claims.
pub fn is_flagged_later(take wedding: Wedding, concern: Concern, now: Plan) -> Bool {
  spec then = (old wedding).plan

  // A child is flagged again just when an adult they were left with has gone.
  claim if concern is :child_alone(child, table) {
    result == (is_child_alone(now, child, table) and has_lost_adult(then, now, table))
  }

  // A divided household is, once two of it who shared a table are at different tables.
  claim if concern is :split(household) and has_parted_two(then, now, household) { result }

  wave_away(edit wedding, concern)
  wedding.plan = copy now
  prove if concern is :child_alone(_, table) {
    is_waved_away(wedding, concern) != has_lost_adult(then, now, table)
  }

  prove if concern is :split(household) and has_parted_two(then, now, household) {
    is_split(now, household) and not is_waved_away(wedding, concern)
  }

  outstanding(wedding).has(concern)
}

spec fn has_lost_adult(then: Plan, now: Plan, table: TableId) -> Bool {
  any id, seat in then.seats {
    seat.table == table and then.guests[id].age == :adult and now.table_of(id) != table
  }
}

spec fn has_parted_two(then: Plan, now: Plan, household: HouseholdId) -> Bool {
  any one, here in now.seats {
    any other, there in now.seats {
      here.table != there.table
        and then.seats.has(one)
        and then.table_of(one) == then.table_of(other)
        and then.guests[one].household == household
        and then.guests[other].household == household
        and now.guests[one].household == household
        and now.guests[other].household == household
    }
  }
}

pub fn nearness(plan: Plan, one: TableId, other: TableId) -> Nearness? {
  if one == other { return :same_table }
  if (try plan.tables.get(one)).adjoins(try plan.tables.get(other)) {
    :adjoining_tables
  } else {
    none
  }
}

fn feuds(wedding: Wedding) -> List<Concern> {
  claim every concern: Concern {
    result.has(concern) == (concern is :feud(_, _, _) and is_real(wedding, concern))
  }

  wedding.feuds.filter_map(feud => flare_up(wedding.plan, feud))
}

fn flare_up(plan: Plan, feud: Feud) -> Concern? {
  here = try parties.whereabouts(plan, feud.one)
  there = try parties.whereabouts(plan, feud.other)
  :feud(feud.one, feud.other, try nearness(plan, here, there))
}

fn about_guests(plan: Plan) -> List<Concern> {
  claim result.all_distinct(it => it)
  claim every concern: Concern {
    result.has(concern) == match concern {
      :child_alone(id, table) => is_child_alone(plan, id, table)
      :lonely(id, table) => is_lonely(plan, id, table)
      else => false
    }
  }

  plan.seats.keys().filter_map(id => about_guest(plan, id))
}

// A child is never called lonely, since one who knows nobody is already without their adults.
fn about_guest(plan: Plan, id: GuestId) -> Concern? {
  require plan.seats.has(id)

  spec here = plan.seats[id].table
  claim (result == some(:lonely(id, here))) == is_lonely(plan, id, here)
  claim (result == some(:child_alone(id, here))) == is_child_alone(plan, id, here)
  claim result is none
    or result == some(:lonely(id, here))
    or result == some(:child_alone(id, here))

  (guest, table) = (plan.guests[id], plan.seats[id].table)
  for other, seat in plan.seats {
    invariant every seen, place in plan.seats {
      _rest.has(seen)
        or place.table != table
        or seen == id
        or not is_company_for(guest, plan.guests[seen])
    }

    if seat.table == table and other != id and is_company_for(guest, plan.guests[other]) {
      return none
    }
  }

  if guest.age == :child { :child_alone(id, table) } else { :lonely(id, table) }
}

fn is_company_for(guest: Guest, other: Guest) -> Bool {
  if guest.age == :child {
    other.age == :adult and other.household == guest.household
  } else {
    guest.knows(other)
  }
}

fn about_households(plan: Plan) -> List<Concern> {
  claim result.all_distinct(it => it)
  claim every concern in result { concern is :waiting(_) | :split(_) | :scattered(_) }
  claim every household: HouseholdId {
    result.has(:waiting(household)) == is_waiting(plan, household)
      and result.has(:split(household)) == is_split(plan, household)
  }

  var found = List<Concern>()
  needing_chairs = plan.guests.keys().filter(id => plan.guests[id].needs_chair())
  households = parties.by_household(plan, needing_chairs)
  for household, ids in households {
    invariant found.all_distinct(it => it)
    invariant every it: HouseholdId { not (found.has(:scattered(it)) and _rest.has(it)) }
    invariant every concern in found { concern is :waiting(_) | :split(_) | :scattered(_) }
    invariant every it: HouseholdId {
      found.has(:waiting(it)) == (not _rest.has(it) and is_waiting(plan, it))
        and found.has(:split(it)) == (not _rest.has(it) and is_split(plan, it))
    }

    seats = ids.filter_map(id => copy plan.seats.get(id))
    prove every id: GuestId {
      ids.has(id)
        == (plan.guests.get(id) is some(guest)
          and guest.needs_chair()
          and guest.household == household)
    }

    prove (seats.size < ids.size) == any id in ids { not plan.seats.has(id) }
    prove (seats.size < ids.size) == is_waiting(plan, household)
    prove every id, seat in plan.seats { plan.guests[id].household != household or seats.has(seat) }
    prove every seat in seats {
      any id in ids { plan.seats.get(id) == seat }
    }

    if seats.size < ids.size { found.push(:waiting(household)) }
    first = seats.first() else continue
    table = plan.tables[first.table]
    if seats.any(seat => seat.table != first.table) {
      found.push(:split(household))
    } else if not parties.is_side_by_side(
      seats.map(it => it.chair),
      table.chairs,
      table.is_circuit(),
    ) {
      found.push(:scattered(household))
    }
  }

  found
}

fn babies_without_laps(plan: Plan) -> List<Concern> {
  claim result.all_distinct(it => it)
  claim every concern: Concern {
    result.has(concern) == (concern is :no_lap(id) and has_no_lap(plan, id))
  }

  parties.babies(plan)
    .filter(baby => parties.lap_of(plan, plan.guests[baby]) is none)
    .map(baby => Concern.no_lap(baby))
}

fn empty_chairs(wedding: Wedding) -> List<Concern> {
  claim result.all_distinct(it => it)
  claim every concern in result { concern is :empty_chairs(_, _) }

  wedding.open_vacancies()
    .group_by(vacancy => vacancy.seat.table)
    .map((table, vacancies) => Concern.empty_chairs(table, vacancies.size))
}

// Forgets what has stopped being true, so that a concern which comes back is flagged afresh. It
// also forgets that a flag was waved away once that has lapsed, so that putting the guests back
// doesn't hide it again.
pub fn forget_settled(edit wedding: Wedding) {
  // It follows every change, so it mustn't be a way round the rules for one.
  claim identical(wedding.plan, (old wedding).plan) and wedding.feuds == (old wedding).feuds
  claim every concern: Concern {
    is_only_tested(concern)
      or wedding.waved_away.has(concern)
        == (is_waved_away(old wedding, concern) and is_real(wedding, concern))
  }

  claim every concern, places in wedding.waved_away {
    (old wedding).waved_away.get(concern) == places
  }

  wedding.vacancies = wedding.open_vacancies()
  current = find(wedding)
  kept = current.filter(concern => is_waved_away(wedding, concern))
  wedding.waved_away.retain((concern, _) => kept.has(concern))
}
