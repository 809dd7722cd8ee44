// What's worth a second look in a plan.
import json { Json }
import ./guests { Guest, GuestId, HouseholdId }
import ./parties
import ./plan { Plan }
import ./tables { TableId }
import ./wedding { Feud, Wedding }

pub type Nearness = same_table | adjoining_tables

pub type Concern =
  | feud(one: GuestId, other: GuestId, nearness: Nearness)
  | child_alone(child: GuestId, table: TableId)
  | no_lap(baby: GuestId)
  | lonely(guest: GuestId, table: TableId)
  | split(HouseholdId)                        // It's at more than one table.
  | scattered(HouseholdId)                    // It's at one table, but not side by side.
  | waiting(HouseholdId)                      // Some or all of it is unseated.
  | empty_chairs(table: TableId, count: Int)  // They were left by guests who canceled.

pub Concern is Json

// How much a concern matters. Repairs are chosen to bring the total down.
pub table weight(concern: Concern) -> Int {
  :feud(_, _, :same_table)       => 120
  :child_alone(_, _)             => 100
  :waiting(_)                    => 90
  :feud(_, _, :adjoining_tables) => 70
  :no_lap(_)                     => 60
  :split(_)                      => 50
  :lonely(_, _)                  => 30
  :scattered(_)                  => 10
  :empty_chairs(_, count)        => count
}

// The weightiest come first.
pub fn find(wedding: Wedding) -> List<Concern> {
  claim every concern in feuds(wedding) { result.has(concern) }
  claim every concern in about_guests(wedding.plan) { result.has(concern) }

  var found = feuds(wedding) + about_guests(wedding.plan) + about_households(wedding.plan)
  found.append(babies_without_laps(wedding.plan) + empty_chairs(wedding))
  found.sorted_by(concern => -weight(concern))
}

// Those that the couple haven't said are fine.
pub fn outstanding(wedding: Wedding) -> List<Concern> {
  claim every concern in find(wedding) { result.has(concern) != wedding.dismissed.has(concern) }

  find(wedding).filter(concern => not wedding.dismissed.has(concern))
}

pub fn nearness(plan: Plan, one: TableId, other: TableId) -> Nearness? {
  if one == other { return :same_table }
  if (try plan.tables.get(one)).adjoins(try plan.tables.get(other)) {
    :adjoining_tables
  } else {
    none
  }
}

fn feuds(wedding: Wedding) -> List<Concern> {
  // No feud at one table, or at two that adjoin, goes unnoticed.
  claim every feud in wedding.feuds {
    if wedding.plan.table_of(feud.one) is some(here)
        and wedding.plan.table_of(feud.other) is some(there) {
      if here == there {
        result.has(:feud(feud.one, feud.other, :same_table))
      } else if wedding.plan.tables[here].adjoins(wedding.plan.tables[there]) {
        result.has(:feud(feud.one, feud.other, :adjoining_tables))
      }
    }
  }

  wedding.feuds.filter_map(feud => flare_up(wedding.plan, feud))
}

fn flare_up(plan: Plan, feud: Feud) -> Concern? {
  near = try nearness(plan, try plan.table_of(feud.one), try plan.table_of(feud.other))
  :feud(feud.one, feud.other, near)
}

fn about_guests(plan: Plan) -> List<Concern> {
  claim every id, _ in plan.seats {
    if about_guest(plan, id) is some(concern) { result.has(concern) }
  }

  plan.seats.keys().filter_map(id => about_guest(plan, id))
}

// A child is never called lonely, since one who knows nobody is already without their adults.
fn about_guest(plan: Plan, id: GuestId) -> Concern? {
  require plan.seats.has(id)

  spec me = plan.guests[id]
  spec here = plan.seats[id].table
  spec knows_nobody = every other, seat in plan.seats {
    other == id or seat.table != here or not me.knows(plan.guests[other])
  }

  spec lacks_adult = every other, seat in plan.seats {
    seat.table != here
      or plan.guests[other].age != :adult
      or plan.guests[other].household != me.household
  }

  claim (result == some(:lonely(id, here))) == (me.age == :adult and knows_nobody)
  claim (result == some(:child_alone(id, here))) == (me.age == :child and lacks_adult)

  (guest, table) = (plan.guests[id], plan.seats[id].table)
  for other, seat in plan.seats {
    if seat.table == table and other != id and is_company_for(guest, plan.guests[other]) {
      return none
    }
  }

  if guest.age == :child { :child_alone(id, table) } else { :lonely(id, table) }
}

fn is_company_for(guest: Guest, other: Guest) -> Bool {
  if guest.age == :child {
    other.age == :adult and other.household == guest.household
  } else {
    guest.knows(other)
  }
}

fn about_households(plan: Plan) -> List<Concern> {
  var found = List<Concern>()
  needing_chairs = plan.guests.keys().filter(id => plan.guests[id].needs_chair())
  for household, ids in parties.by_household(plan, needing_chairs) {
    seats = ids.filter_map(id => copy plan.seats.get(id))
    if seats.size < ids.size { found.push(:waiting(household)) }
    first = seats.first() else continue
    table = plan.tables[first.table]
    if seats.any(seat => seat.table != first.table) {
      found.push(:split(household))
    } else if not parties.is_side_by_side(
      seats.map(it => it.chair),
      table.chairs,
      table.is_circuit(),
    ) {
      found.push(:scattered(household))
    }
  }

  found
}

fn babies_without_laps(plan: Plan) -> List<Concern> {
  parties.babies(plan)
    .filter(baby => parties.lap_of(plan, plan.guests[baby]) is none)
    .map(baby => Concern.no_lap(baby))
}

fn empty_chairs(wedding: Wedding) -> List<Concern> {
  wedding.open_vacancies()
    .group_by(vacancy => vacancy.seat.table)
    .map((table, vacancies) => Concern.empty_chairs(table, vacancies.size))
}

// Forgets what has stopped being true, so that a concern which comes back is flagged afresh.
pub fn forget_settled(edit wedding: Wedding) {
  wedding.vacancies = wedding.open_vacancies()
  current = find(wedding)
  wedding.dismissed.retain(concern => current.has(concern))
}
