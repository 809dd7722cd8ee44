// Questions about households, and about who is at which table.
import ./guests { Guest, GuestId, HouseholdId }
import ./plan { Plan }
import ./tables { Seat, TableId }

// Everyone in a household, whatever they've replied.
pub fn members(plan: Plan, household: HouseholdId) -> List<GuestId> {
  claim result == plan.guests.keys().filter(id => plan.guests[id].household == household)

  plan.guests.filter_map((id, guest) => if guest.household == household { id } else { none })
}

// The members of a household who need a chair.
pub fn party(plan: Plan, household: HouseholdId) -> List<GuestId> {
  claim every id: GuestId {
    result.has(id)
      == (plan.guests.get(id) is some(guest)
        and guest.household == household
        and guest.reply == :attending
        and guest.age != :baby)
  }

  members(plan, household).filter(id => plan.guests[id].needs_chair())
}

// A guest, with those of their party who share their table, or who are unseated as they are.
pub fn company(plan: Plan, id: GuestId) -> List<GuestId> {
  party(plan, plan.guests[id].household).filter(other => plan.table_of(other) == plan.table_of(id))
}

// The others who need a chair, and whom a guest knows.
pub fn acquaintances(plan: Plan, id: GuestId) -> List<GuestId> {
  plan.guests.keys().filter(other => {
    other != id and plan.guests[other].needs_chair() and plan.guests[id].knows(plan.guests[other])
  })
}

pub fn by_household(plan: Plan, ids: [GuestId]) -> Map<HouseholdId, List<GuestId>> {
  ids.group_by(id => plan.guests[id].household)
}

pub fn name(plan: Plan, ids: [GuestId]) -> Text {
  guests.party_name(ids.map(id => plan.guests[id]))
}

// Who is on each of a table's chairs, in order.
pub fn row(plan: Plan, table: TableId) -> List<GuestId?> {
  claim result.size == plan.tables[table].chairs
  claim every chair, occupant in result {
    if occupant is some(id) { plan.seats.get(id) == Seat { table, chair } }
  }

  claim every id, seat in plan.seats { seat.table != table or result[seat.chair] == id }

  var chairs = List<GuestId?>.filled(plan.tables[table].chairs, none)
  for id, seat in plan.seats {
    if seat.table == table { chairs[seat.chair] = id }
  }

  chairs
}

pub fn seated_at(plan: Plan, table: TableId) -> List<GuestId> {
  row(plan, table).filter_map(occupant => occupant)
}

// Whether these different chairs, out of a table's `count`, make one unbroken run.
pub fn is_side_by_side(chairs: [Int], count: Int, is_circuit: Bool) -> Bool {
  ends = chairs.count(chair => {
    next = if is_circuit and chair == count - 1 { 0 } else { chair + 1 }
    not chairs.has(next)
  })

  ends <= 1
}

// The adult who holds a baby. It's the one who was chosen, as long as they're coming, and otherwise
// another from the household, preferably one who has a chair, or is `arriving` at one.
pub fn lap_of(plan: Plan, baby: Guest, arriving: [GuestId] = []) -> GuestId? {
  claim match result {
    some(adult) => not arriving.is_empty() or holds(plan, adult, baby)
    none => every id, _ in plan.guests { not can_hold(plan, id, baby) }
  }

  adults = party(plan, baby.household).filter(id => plan.guests[id].age == :adult)
  if baby.lap is some(chosen) and adults.has(chosen) { return chosen }
  copy (adults.first_where(id => plan.seats.has(id) or arriving.has(id)) else try adults.first())
}

pub spec fn can_hold(plan: Plan, id: GuestId, baby: Guest) -> Bool {
  plan.guests.get(id) is some(guest)
    and guest.household == baby.household
    and guest.age == :adult
    and guest.reply == :attending
}

// Whether a baby may be said to be on this adult's lap. With no choice made, several may qualify.
pub spec fn holds(plan: Plan, adult: GuestId, baby: Guest) -> Bool {
  if baby.lap is some(chosen) and can_hold(plan, chosen, baby) { return adult == chosen }
  can_hold(plan, adult, baby)
    and (plan.seats.has(adult) or every id, _ in plan.seats { not can_hold(plan, id, baby) })
}

pub fn babies(plan: Plan) -> List<GuestId> {
  claim every id: GuestId {
    result.has(id)
      == (plan.guests.get(id) is some(guest) and guest.age == :baby and guest.reply == :attending)
  }

  plan.guests.filter_map((id, guest) => {
    if guest.age == :baby and guest.reply == :attending { id } else { none }
  })
}

// Whose chair a guest would be found on: their own, or that of the adult who holds them.
pub fn sitter(plan: Plan, id: GuestId, arriving: [GuestId] = []) -> GuestId? {
  guest = try plan.guests.get(id)
  if guest.age == :baby and guest.reply == :attending {
    lap_of(plan, guest, arriving: arriving)
  } else {
    id
  }
}

// The table where a guest will be found, on a chair or on a lap.
pub fn whereabouts(plan: Plan, id: GuestId) -> TableId? {
  claim is_found_at(plan, id, result)

  plan.table_of(try sitter(plan, id))
}

// A table of none means that the guest has no chair, and isn't on the lap of anyone who has.
pub spec fn is_found_at(plan: Plan, id: GuestId, table: TableId?) -> Bool {
  if plan.guests.get(id) is some(baby) and baby.age == :baby and baby.reply == :attending {
    (any adult, _ in plan.guests {
      holds(plan, adult, baby) and plan.seats.get(adult)?.table == table
    }) or (table is none and every adult, _ in plan.guests { not can_hold(plan, adult, baby) })
  } else {
    plan.seats.get(id)?.table == table
  }
}

// Where a guest is found depends only on their household: who is in it and in what order, their
// ages, replies and chosen laps, and their tables.
pub proof fn is_found_alike(one: Plan, other: Plan, id: GuestId) {
  require one.guests.has(id) and one.guests.keys() == other.guests.keys()
  require every it, guest in one.guests {
    other.guests.get(it) is some(twin)
      and (twin.household, twin.age, twin.reply, twin.lap)
        == (guest.household, guest.age, guest.reply, guest.lap)
  }

  require every it, guest in one.guests {
    guest.household != one.guests[id].household or one.table_of(it) == other.table_of(it)
  }

  claim whereabouts(one, id) == whereabouts(other, id)

  household = one.guests[id].household
  prove every it in party(one, household) {
    one.guests.has(it) and one.guests[it].household == household
  }

  prove every it in party(one, household) { one.table_of(it) == other.table_of(it) }
  prove every it in party(one, household) { one.seats.has(it) == other.seats.has(it) }
  filter_same(
    one.guests.keys(),
    it => one.guests[it].household == household,
    it => other.guests[it].household == household,
  )
  prove members(one, household) == members(other, household)
  filter_same(
    members(one, household),
    it => one.guests[it].needs_chair(),
    it => other.guests[it].needs_chair(),
  )
  prove party(one, household) == party(other, household)
  filter_same(
    party(one, household),
    it => one.guests[it].age == :adult,
    it => other.guests[it].age == :adult,
  )
  prove lap_of(one, one.guests[id]) == lap_of(other, other.guests[id])
}
