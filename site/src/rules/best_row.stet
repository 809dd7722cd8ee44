// Works out who should be on each of a table's chairs, once some guests have joined it.
part of placing

// Tries each chair to start from, going each way round.
fn best_row(
  plan: Plan,
  movers: [GuestId],
  table: TableId,
  start: Int?,
  neighbors: Neighbors,
) -> Row {
  proved require plan.tables.has(table) and every id in movers { not plan.pinned.has(id) }
  proved require movers.size <= room_for(plan, movers, table)
  claim succeeds == (start is not some(chair) or 0 <= chair < plan.tables[table].chairs)
  claim if succeeds { is_fair(result, plan, movers, table, neighbors) }

  before = parties.row(plan, table)
  cleared = before.map(chair => if chair is some(id) and movers.has(id) { none } else { chair })
  is_fixed = cleared.map(chair => chair is some(id) and (neighbors == :stay or plan.pinned.has(id)))
  proof has_empty_chairs(cleared, others_at(plan, movers, table))
  var options = List<Row>()
  for way, step in [1, -1] {
    invariant options.is_empty()
      == (way == 0 or (start is some(chair) and not 0 <= chair < before.size))
    invariant every row in options { is_fair(row, plan, movers, table, neighbors) }

    for first in 0..before.size {
      invariant options.is_empty()
        == if start is some(chair) {
          not 0 <= chair < if way == 0 { first } else { before.size }
        } else {
          way == 0 and first == 0
        }

      invariant every row in options { is_fair(row, plan, movers, table, neighbors) }

      if start is none or start == first {
        options.push(inserted(cleared, is_fixed, movers, first, step))
      }
    }
  }

  best = options.find_min_by(row => (breaks(plan, table, row), shifts(before, row), runs(row)))
  options.swap_remove(best else fail Refusal.gone)
}

// The row has the movers and everyone who was at the table, and nobody else. Those who have to stay
// are on their own chairs.
spec fn is_fair(
  row: Row,
  plan: Plan,
  movers: [GuestId],
  table: TableId,
  neighbors: Neighbors,
) -> Bool {
  row.size == plan.tables[table].chairs
    and (every id: GuestId {
      row.has(id) == (movers.has(id) or plan.table_of(id) == table)
    })
    and every chair, occupant in row {
      if occupant is some(id) and is_staying(plan, movers, neighbors, id) {
        plan.seats.get(id) == Seat { table, chair }
      }
    }
}

spec fn is_staying(plan: Plan, movers: [GuestId], neighbors: Neighbors, id: GuestId) -> Bool {
  not movers.has(id) and (neighbors == :stay or plan.pinned.has(id))
}

// A row that has only these guests, once each, is otherwise empty.
proof fn has_empty_chairs(row: Row, ids: [GuestId]) {
  require every occupant in row {
    if occupant is some(id) { ids.has(id) }
  }

  require every one in 0..row.size {
    every other in 0..one { row[one] is none or row[one] != row[other] }
  }

  claim row.count(chair => chair is none) >= row.size - ids.size

  taken = row.filter(chair => chair is not none)
  pigeonhole(taken, chair => chair else GuestId(0), ids)
}

// Each mover takes the next chair that isn't fixed. Whoever was there takes the one after, and so
// on until an empty chair is reached. The caller has made sure that there are enough.
fn inserted(take row: Row, is_fixed: [Bool], movers: [GuestId], first: Int, step: Int) -> Row {
  proved require 0 <= first < row.size and is_fixed.size == row.size and step is 1 | -1
  proved require every chair in 0..row.size { not is_fixed[chair] or row[chair] is not none }
  proved require row.count(chair => chair is none) >= movers.size
  claim result.size == (old row).size
  claim every id: GuestId { result.has(id) == (movers.has(id) or (old row).has(id)) }
  claim every chair in 0..result.size {
    if is_fixed[chair] {
      result[chair] == (old row)[chair]
    } else if result[chair] is some(id) {
      is_loose(old row, is_fixed, movers, id)
    }
  }

  var standing = Deque<GuestId>(), chair = first
  for id in movers { standing.push_back(id) }
  for visited in 0..row.size {
    invariant visited == row.size or steps_to(chair, first, step, row.size) == visited
    invariant every at in 0..row.size {
      steps_to(at, first, step, row.size) >= visited or row[at] is not none
    }

    invariant row.count(it => it is none) >= standing.size
    invariant every id: GuestId {
      (row.has(id) or standing.items().has(id)) == (movers.has(id) or (old row).has(id))
    }

    invariant every id in standing.items() { is_loose(old row, is_fixed, movers, id) }
    invariant every at in 0..row.size {
      if is_fixed[at] {
        row[at] == (old row)[at]
      } else if row[at] is some(id) {
        is_loose(old row, is_fixed, movers, id)
      }
    }

    if not is_fixed[chair] {
      next = standing.pop_front() else break
      if replace(edit row[chair], next) is some(displaced) { standing.push_back(displaced) }
    }

    chair = (chair + step).floor_mod(row.size)
  }

  row
}

spec fn is_loose(row: Row, is_fixed: [Bool], movers: [GuestId], id: GuestId) -> Bool {
  movers.has(id) or any chair in 0..row.size { row[chair] == id and is_fixed.get(chair) == false }
}

// How many steps round the table it is from `first` to `chair`.
spec fn steps_to(chair: Int, first: Int, step: Int, chairs: Int) -> Int {
  ahead = if step == 1 { chair - first } else { first - chair }
  if ahead < 0 { ahead + chairs } else { ahead }
}

// How many households at the table wouldn't be side by side.
fn breaks(plan: Plan, table: TableId, row: Row) -> Int {
  var chairs = Map<guests.HouseholdId, List<Int>>()
  for chair, occupant in row {
    if occupant is some(id) {
      chairs.get_or_insert(plan.guests[id].household, []).push(chair)
    }
  }

  is_circuit = plan.tables[table].is_circuit()
  chairs.count((_, taken) => not parties.is_side_by_side(taken, row.size, is_circuit))
}

// How many guests would have to leave the chair that they're on.
fn shifts(before: Row, after: Row) -> Int {
  var count = 0
  for chair, occupant in before {
    if occupant is not none and after[chair] != occupant { count += 1 }
  }

  count
}

// How many separate stretches of empty chairs there are. Fewer leaves more room for a family.
fn runs(row: Row) -> Int {
  var count = 0
  for chair, occupant in row {
    if occupant is none and row[(chair + 1) % row.size] is not none { count += 1 }
  }

  count
}
