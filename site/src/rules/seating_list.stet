// The alphabetical seating list. It's worked out from a Plan, which holds no feuds.
import ./alphabet { sort_key }
import ./guests { Guest, GuestId }
import ./parties
import ./plan { Plan, differ_only_in_notes }

// One line of the seating list. `table` is none for a guest who is unseated.
pub data Entry { key guest: GuestId, name: Text, sort_key: Text, table: Text?, is_on_lap: Bool }

// The letter that an entry is listed under.
pub fn Entry.initial(self) -> Text { alphabet.initial(@name) }

// Everyone who is coming, by last name and then by first.
pub fn of(plan: Plan) -> List<Entry> {
  claim is_permutation(
    result.map(line => line.guest),
    plan.guests.keys().filter(id => plan.guests[id].reply == :attending),
  )
  claim every line in result { is_true_line(plan, line) }
  claim every i in 1..result.size { result[i - 1].sort_key <= result[i].sort_key }
  claim every id in attending(plan) { entry(plan, id) returns _ }

  entries = attending(plan).map(id => entry(plan, id))

  // Without this step, the first claim takes a long search.
  prove entries.map(line => line.guest) == attending(plan)
  in_order(entries)
}

fn in_order(take entries: List<Entry>) -> List<Entry> {
  claim is_permutation(result.map(line => line.guest), (old entries).map(line => line.guest))

  entries.sort_by(it => it.sort_key[..])
  entries
}

// A line bears its guest's name, and the table where they have a chair or a lap, if there's one.
spec fn is_true_line(plan: Plan, line: Entry) -> Bool {
  guest = plan.guests.get(line.guest) else return false
  table = parties.whereabouts(plan, line.guest)
  parties.is_found_at(plan, line.guest, table)
    and (match table {
      some(id) => line.table == some(plan.tables[id].name)
      none => line.table is none
    })
    and line.name
      == (if guest.last_name == "" {
        guest.first_name
      } else {
        guest.last_name + ", " + guest.first_name
      })
    and line.sort_key == sort_key(guest)
    and line.is_on_lap == (guest.age == :baby)
}

fn attending(plan: Plan) -> List<GuestId> {
  claim every id, guest in plan.guests { result.has(id) == (guest.reply == :attending) }

  plan.guests.keys().filter(id => plan.guests[id].reply == :attending)
}

fn entry(plan: Plan, id: GuestId) -> Entry {
  // Nobody who has a chair is sent to the wrong table.
  claim if plan.seats.get(id) is some(seat) { result.table == some(plan.tables[seat.table].name) }
  claim result.guest == id and is_true_line(plan, result)

  // Nor is anyone told that they have a place, if they have neither a chair nor a lap.
  claim if not plan.seats.has(id) and plan.guests[id].age != :baby { result.table is none }

  guest = plan.guests[id]
  Entry {
    guest: id,
    name: listed_name(guest),
    sort_key: sort_key(guest),
    table: parties.whereabouts(plan, id).map(table => copy plan.tables[table].name),
    is_on_lap: guest.age == :baby,
  }
}

fn listed_name(guest: Guest) -> Text {
  if guest.last_name.is_empty() {
    guest.first_name
  } else {
    "{guest.last_name}, {guest.first_name}"
  }
}

// This is the list's part of `printout.dietary_notes_leave_no_trace`.
pub proof fn ignores_notes(one: Plan, other: Plan) {
  require differ_only_in_notes(one, other)
  claim if of(one) returns first and of(other) returns second { first == second }

  filter_same(
    one.guests.keys(),
    id => one.guests[id].reply == :attending,
    id => other.guests[id].reply == :attending,
  )
  if of(one) returns first and of(other) returns second {
    prove attending(one) == attending(other)
    prove first.size == attending(one).size and second.size == attending(other).size
    prove every id in attending(one) { entry(one, id) returns _ }
    prove every id in attending(one) { identical(entry(one, id), entry(other, id)) } by {
      has_same_entry(one, other, id)
    }

    map_same(attending(one), id => entry(one, id), id => entry(other, id))
  }
}

proof fn has_same_entry(one: Plan, other: Plan, id: GuestId) {
  require differ_only_in_notes(one, other) and one.guests.has(id)
  claim if entry(one, id) returns first and entry(other, id) returns second {
    identical(first, second)
  }

  parties.is_found_alike(one, other, id)
}
