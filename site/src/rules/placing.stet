// Chooses chairs at one table for several guests, so that households end up side by side.
import ./guests { GuestId }
import ./parties
import ./plan { Plan, Refusal, keeps_pins }
import ./room { Spot }
import ./tables { ChairCount, Seat, Table, TableId }

type Row = List<GuestId?>

// Whether the guests who are already at a table may be asked to shift along.
pub type Neighbors = stay | may_shift

// What happens when guests are dropped on a chair or a table. One guest trades places with whoever
// has the chair. A party takes only empty chairs, and its first member gets the one that was
// chosen.
pub fn drop(edit plan: Plan, movers: [GuestId], spot: Spot) {
  claim keeps_pins(old plan, plan)

  :chair(seat) = spot else return seat_together(edit plan, movers, spot.table_id())
  if movers is [only] { return plan.sit(only, seat) }
  occupant = plan.occupant(seat)
  if occupant is some(id) and movers.first() == id { return }
  is_free = occupant is none or movers.any(id => occupant == id and not plan.pinned.has(id))
  seat_together(edit plan, movers, seat.table, start: if is_free { seat.chair } else { none })
}

// Seats `movers` at a table, from the chair `start` if that's given. Any of them who are pinned
// stay where they are. Nobody at the table loses their chair, and if there isn't room for all the
// movers, nothing changes.
pub fn seat_together(
  edit plan: Plan,
  movers: [GuestId],
  table: TableId,
  start: Int? = none,
  neighbors: Neighbors = :stay,
) {
  claim keeps_pins(old plan, plan)

  if not plan.tables.has(table) { fail Refusal.gone }
  free_movers = unpinned(plan, movers)
  free = room_for(plan, free_movers, table)
  if free < free_movers.size { fail Refusal.too_few_chairs(table, free, free_movers.size) }

  for chair, occupant in best_row(plan, free_movers, table, start, neighbors) {
    if occupant is some(id) { plan.sit(id, Seat { table, chair }) }
  }
}

// Sends guests back to wait for a chair, apart from any who are pinned.
pub fn unseat_all(edit plan: Plan, movers: [GuestId]) {
  claim keeps_pins(old plan, plan)
  claim if fails { identical(plan, old plan) }
  claim if succeeds {
    every id in movers { plan.seats.has(id) == (old plan).pinned.has(id) }
  }

  claim every id: GuestId {
    movers.has(id) or plan.seats.get(id) == (old plan).seats.get(id)
  }

  claim if (every id in movers { (old plan).is_free_to_move(id) }) { succeeds }

  free_movers = unpinned(plan, movers)
  for done, id in free_movers {
    invariant every gone in free_movers[..done] { not plan.seats.has(gone) }

    plan.unseat(id)
  }
}

// It's refused if all of them are pinned, since then nothing would happen.
fn unpinned(plan: Plan, movers: [GuestId]) -> List<GuestId> {
  for id in movers {
    guest = plan.guests.get(id) else fail Refusal.gone
    if not guest.needs_chair() { fail Refusal.needs_no_chair(id) }
  }

  free = movers.filter(id => not plan.pinned.has(id))
  if free.is_empty() and movers.first() is some(id) { fail Refusal.pinned(id) }
  free
}

// How many of a table's chairs are empty, or would be if `movers` stood up.
pub fn room_for(plan: Plan, movers: [GuestId], table: TableId) -> Int {
  plan.tables[table].chairs
    - plan.seats.count((id, seat) => seat.table == table and not movers.has(id))
}

// Changes a table. If it loses chairs, the empty ones go first, and its guests close up in order.
pub fn change_table(edit plan: Plan, id: TableId, take table: Table) {
  claim keeps_pins(old plan, plan)
  claim if fails { identical(plan, old plan) }

  if not plan.tables.has(id) { fail Refusal.gone }
  var draft = copy plan
  for _ in table.chairs..plan.tables[id].chairs {
    invariant keeps_pins(plan, draft)

    is_in_the_way = draft.seats.any((_, seat) => seat.table == id and seat.chair >= table.chairs)
    if is_in_the_way { close_last_gap(edit draft, id) }
  }

  draft.change_table(id, table)
  plan = draft
}

// Takes one empty chair away from a table.
pub fn remove_chair(edit plan: Plan, seat: Seat) {
  claim keeps_pins(old plan, plan)

  table = copy plan.tables[seat.table]
  chairs = ChairCount.of(table.chairs - 1) else fail Refusal.gone
  close_gap(edit plan, seat)
  plan.change_table(seat.table, Table { ..table, chairs })
}

fn close_last_gap(edit plan: Plan, table: TableId) {
  claim keeps_pins(old plan, plan)

  row = parties.row(plan, table)
  last_taken = row.find_last_where(chair => chair is not none) else return
  chair = row[..last_taken].find_last_where(occupant => occupant is none) else return
  close_gap(edit plan, Seat { table, chair })
}

// Those who sit after the gap move up by one chair, stepping past any pinned guest.
fn close_gap(edit plan: Plan, first_gap: Seat) {
  var gap = first_gap
  for chair, occupant in parties.row(plan, gap.table) {
    if chair <= gap.chair { continue }
    if occupant is some(id) {
      if plan.pinned.has(id) { continue }
      plan.sit(id, gap)
    }

    gap.chair = chair
  }
}

// Tries each chair to start from, going each way round.
fn best_row(
  plan: Plan,
  movers: [GuestId],
  table: TableId,
  start: Int?,
  neighbors: Neighbors,
) -> Row {
  before = parties.row(plan, table)
  cleared = before.map(chair => if chair is some(id) and movers.has(id) { none } else { chair })
  is_fixed = cleared.map(chair => chair is some(id) and (neighbors == :stay or plan.pinned.has(id)))
  var options = List<Row>()
  for step in [1, -1] {
    for first in 0..before.size {
      if start is none or start == first {
        options.push(inserted(cleared, is_fixed, movers, first, step))
      }
    }
  }

  best = options.find_min_by(row => (breaks(plan, table, row), shifts(before, row), runs(row)))
  options.swap_remove(best else fail Refusal.gone)
}

// Each mover takes the next chair that isn't fixed. Whoever was there takes the one after, and so
// on until an empty chair is reached. The caller has made sure that there are enough.
fn inserted(take row: Row, is_fixed: [Bool], movers: [GuestId], first: Int, step: Int) -> Row {
  var standing = Deque<GuestId>(), chair = first
  for id in movers { standing.push_back(id) }
  for _ in 0..row.size {
    if not is_fixed[chair] {
      next = standing.pop_front() else break
      if replace(edit row[chair], next) is some(displaced) { standing.push_back(displaced) }
    }

    chair = (chair + step).floor_mod(row.size)
  }

  row
}

// How many households at the table wouldn't be side by side.
fn breaks(plan: Plan, table: TableId, row: Row) -> Int {
  var chairs = Map<guests.HouseholdId, List<Int>>()
  for chair, occupant in row {
    if occupant is some(id) {
      chairs.get_or_insert(plan.guests[id].household, []).push(chair)
    }
  }

  is_circuit = plan.tables[table].is_circuit()
  chairs.count((_, taken) => not parties.is_side_by_side(taken, row.size, is_circuit))
}

// How many guests would have to leave the chair that they're on.
fn shifts(before: Row, after: Row) -> Int {
  var count = 0
  for chair, occupant in before {
    if occupant is not none and after[chair] != occupant { count += 1 }
  }

  count
}

// How many separate stretches of empty chairs there are. Fewer leaves more room for a family.
fn runs(row: Row) -> Int {
  var count = 0
  for chair, occupant in row {
    if occupant is none and row[(chair + 1) % row.size] is not none { count += 1 }
  }

  count
}
