// Waving a flag away hides it for the seating as it stands. For a child or a divided household,
// that lapses once the seating has got worse.
import ./concerns { Concern }
import ./guests { Guest, GuestId }
import ./plan { Plan }
import ./tables { TableId }
import ./wedding { Wedding }

// The table at which each of some guests has a chair.
pub type Places = Map<GuestId, TableId>

pub fn wave_away(edit wedding: Wedding, concern: Concern) {
  claim identical(wedding.plan, (old wedding).plan) and wedding.feuds == (old wedding).feuds
  claim wedding.waved_away.has(concern)
  claim are_places_for(wedding.waved_away[concern], wedding.plan, concern)
  claim every other: Concern {
    other == concern or wedding.waved_away.get(other) == (old wedding).waved_away.get(other)
  }

  wedding.waved_away[concern] = places_for(wedding.plan, concern)
}

pub fn is_waved_away(wedding: Wedding, concern: Concern) -> Bool {
  wedding.waved_away.has(concern) and not lapses(wedding, concern, wedding.plan)
}

// Whether a concern was waved away, and this plan is worse for it than the seating was then.
pub fn lapses(wedding: Wedding, concern: Concern, plan: Plan) -> Bool {
  then = wedding.waved_away.get(concern) else return false
  match concern {
    :child_alone(_, _) => then.any((adult, table) => plan.table_of(adult) != table)
    :split(_) => is_divided_further(then, places_for(plan, concern))
    else => false
  }
}

fn is_divided_further(then: Places, now: Places) -> Bool {
  claim result or every one, table in then {
    every other, other_table in then {
      table != other_table or not now.has(one) or not now.has(other) or now[one] == now[other]
    }
  }

  still_seated = then.keys().filter(id => now.has(id))
  Set.of(now.values()).size > Set.of(then.values()).size
    or still_seated.any(
      one => still_seated.any(other => then[one] == then[other] and now[one] != now[other])
    )
}

pub fn places_for(plan: Plan, concern: Concern) -> Places {
  claim are_places_for(result, plan, concern)

  var places = Places()
  for id, guest in plan.guests {
    if place_for(plan, concern, id, guest) is some(table) { places[id] = table }
  }

  places
}

spec fn are_places_for(places: Places, plan: Plan, concern: Concern) -> Bool {
  every id: GuestId {
    places.get(id)
      == if plan.guests.get(id) is some(guest) { place_for(plan, concern, id, guest) } else { none }
  }
}

// A guest's table, if it matters to the concern.
fn place_for(plan: Plan, concern: Concern, id: GuestId, guest: Guest) -> TableId? {
  match concern {
    :child_alone(_, table) if guest.age == :adult and plan.table_of(id) == table => table
    :split(household) if guest.household == household => plan.table_of(id)
    else => none
  }
}
