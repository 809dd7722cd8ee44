// Chooses chairs at one table for several guests, so that households end up side by side.
import ./guests { GuestId, HouseholdId }
import ./parties
import ./plan { Plan, Refusal, keeps_pins }
import ./promises
import ./room { Spot }
import ./tables { ChairCount, Seat, Table, TableId }

part best_row
part household_moves

type Row = List<GuestId?>

// Whether the guests who are already at a table may be asked to shift along.
pub type Neighbors = stay | may_shift

// What happens when guests are dropped on a chair or a table. One guest trades places with whoever
// has the chair. A party takes only empty chairs, and its first member gets the one that was
// chosen.
pub fn drop(edit plan: Plan, movers: [GuestId], spot: Spot) {
  spec table = spot.table_id()
  claim keeps_pins(old plan, plan) and changes_only_seats(old plan, plan)
  claim if fails { identical(plan, old plan) }

  // A party is seated whole, unless it's put back on the chair that it was picked up from.
  spec is_put_back =
    spot is :chair(chosen) and movers.size > 1 and (old plan).seats.get(movers[0]) == chosen
  claim if is_put_back { identical(plan, old plan) }
  claim if succeeds and not is_put_back { are_at(plan, movers, table) }

  // Only a lone guest who is dropped on a chair can cost anyone else theirs.
  claim if spot is :chair(chosen) and movers.size == 1 {
    fails or trades_places(old plan, plan, movers[0], chosen)
  } else {
    leaves_others(old plan, plan, movers)
  }

  // A drop that keeps the rules is never refused.
  claim if can_drop(old plan, movers, spot) { succeeds }

  if spot is :chair(seat) and movers is [only] { return plan.sit(only, seat) }
  drop_party(edit plan, movers, spot)
}

fn drop_party(edit plan: Plan, movers: [GuestId], spot: Spot) {
  spec table = spot.table_id()
  spec is_put_back =
    spot is :chair(chosen) and movers.size > 0 and (old plan).seats.get(movers[0]) == chosen
  claim keeps_pins(old plan, plan) and changes_only_seats(old plan, plan)
  claim leaves_others(old plan, plan, movers)
  claim every id, seat in (old plan).seats { seat.table != table or plan.table_of(id) == table }
  claim if fails or is_put_back { identical(plan, old plan) } else { are_at(plan, movers, table) }
  claim if can_seat(old plan, movers, table)
      and (spot is not :chair(chosen) or (old plan).has_chair(chosen)) {
    succeeds
  }

  :chair(seat) = spot else return seat_together(edit plan, movers, spot.table_id())
  occupant = plan.occupant(seat)
  if occupant is some(id) and movers.first() == id { return }
  is_free = occupant is none or movers.any(id => occupant == id and not plan.pinned.has(id))
  seat_together(edit plan, movers, seat.table, start: if is_free { seat.chair } else { none })
}

// Seats `movers` at a table, from the chair `start` if that's given. Any of them who are pinned
// stay where they are. Nobody at the table loses their chair, and if there isn't room for all the
// movers, nothing changes.
pub fn seat_together(
  edit plan: Plan,
  movers: [GuestId],
  table: TableId,
  start: Int? = none,
  neighbors: Neighbors = :stay,
) {
  claim keeps_pins(old plan, plan) and changes_only_seats(old plan, plan)
  claim if fails { identical(plan, old plan) } else { are_at(plan, movers, table) }
  claim succeeds
    == (can_seat(old plan, movers, table)
      and (start is not some(chair) or 0 <= chair < (old plan).tables[table].chairs))

  // Nobody else changes tables or loses their chair, and they shift along only if they may.
  claim every id: GuestId {
    movers.has(id) or plan.table_of(id) == (old plan).table_of(id)
  }

  claim if neighbors == :stay { leaves_others(old plan, plan, movers) }

  if not plan.tables.has(table) { fail Refusal.gone }
  free_movers = unpinned(plan, movers)
  free = room_for(plan, free_movers, table)
  if free < free_movers.size { fail Refusal.too_few_chairs(table, free, free_movers.size) }

  seat_row(edit plan, table, best_row(plan, free_movers, table, start, neighbors))
}

// Guests trade places along the way, but whoever is displaced has a later chair in the row.
fn seat_row(edit plan: Plan, table: TableId, row: Row) {
  proved require plan.tables.has(table) and row.size == plan.tables[table].chairs
  proved require every id, seat in plan.seats { seat.table != table or row.has(id) }
  proved require every id in plan.pinned { is_unmoved(row, plan, table, id) }
  proved require every occupant in row {
    if occupant is some(id) { plan.pinned.has(id) or plan.is_free_to_move(id) }
  }

  claim succeeds and changes_only_seats(old plan, plan)
  claim every id: GuestId { not row.has(id) or plan.table_of(id) == table }
  claim every id: GuestId {
    not is_unmoved(row, old plan, table, id) or plan.seats.get(id) == (old plan).seats.get(id)
  }

  for chair, occupant in row {
    invariant changes_only_seats(old plan, plan)
    invariant every at in 0..chair {
      if row[at] is some(id) { plan.table_of(id) == table and plan.seats[id].chair < chair }
    }

    invariant every id: GuestId {
      not is_unmoved(row, old plan, table, id) or plan.seats.get(id) == (old plan).seats.get(id)
    }

    invariant every id, seat in plan.seats { seat.table != table or row.has(id) }

    if occupant is some(id) { plan.sit(id, Seat { table, chair }) }
  }
}

// The row gives a guest no chair but the one that they have.
spec fn is_unmoved(row: Row, plan: Plan, table: TableId, id: GuestId) -> Bool {
  every chair in 0..row.size {
    row[chair] != id or plan.seats.get(id) == Seat { table, chair }
  }
}

spec fn changes_only_seats(before: Plan, after: Plan) -> Bool {
  identical(after.guests, before.guests)
    and identical(after.menu, before.menu)
    and identical(after.tables, before.tables)
    and identical(after.pinned, before.pinned)
}

// Each of the movers is at the table, or is pinned.
spec fn are_at(plan: Plan, movers: [GuestId], table: TableId) -> Bool {
  every id in movers { plan.pinned.has(id) or plan.table_of(id) == table }
}

spec fn leaves_others(before: Plan, after: Plan, movers: [GuestId]) -> Bool {
  every id: GuestId {
    movers.has(id) or after.seats.get(id) == before.seats.get(id)
  }
}

spec fn trades_places(before: Plan, after: Plan, mover: GuestId, chosen: Seat) -> Bool {
  every id: GuestId {
    after.seats.get(id)
      == if id == mover {
        some(chosen)
      } else if before.seats.get(id) == chosen {
        before.seats.get(mover)
      } else {
        before.seats.get(id)
      }
  }
}

spec fn can_drop(plan: Plan, movers: [GuestId], spot: Spot) -> Bool {
  match spot {
    :table(table) => can_seat(plan, movers, table)
    :chair(chosen) if movers.size == 1 => plan.has_chair(chosen)
      and plan.is_free_to_move(movers[0])
      and every id in plan.pinned { plan.seats.get(id) != chosen }
    :chair(chosen) => plan.has_chair(chosen) and can_seat(plan, movers, chosen.table)
  }
}

// The movers all need a chair, they aren't all pinned, and the table can hold those who aren't.
spec fn can_seat(plan: Plan, movers: [GuestId], table: TableId) -> Bool {
  coming = movers.filter(id => not plan.pinned.has(id))
  plan.tables.has(table)
    and (every id in movers { plan.guests.get(id) is some(guest) and guest.needs_chair() })
    and (movers.is_empty() or not coming.is_empty())
    and others_at(plan, coming, table).size + coming.size <= plan.tables[table].chairs
}

spec fn others_at(plan: Plan, movers: [GuestId], table: TableId) -> [GuestId] {
  plan.seats.keys().filter(id => plan.table_of(id) == table and not movers.has(id))
}

// Sends guests back to wait for a chair, apart from any who are pinned.
pub fn unseat_all(edit plan: Plan, movers: [GuestId]) {
  claim keeps_pins(old plan, plan) and changes_only_seats(old plan, plan)
  claim if fails { identical(plan, old plan) }
  claim if succeeds {
    every id in movers { plan.seats.has(id) == (old plan).pinned.has(id) }
  }

  claim every id: GuestId {
    movers.has(id) or plan.seats.get(id) == (old plan).seats.get(id)
  }

  claim if (every id in movers { (old plan).is_free_to_move(id) }) { succeeds }

  free_movers = unpinned(plan, movers)
  for done, id in free_movers {
    invariant every gone in free_movers[..done] { not plan.seats.has(gone) }

    plan.unseat(id)
  }
}

// It's refused if all of them are pinned, since then nothing would happen.
fn unpinned(plan: Plan, movers: [GuestId]) -> List<GuestId> {
  for id in movers {
    guest = plan.guests.get(id) else fail Refusal.gone
    if not guest.needs_chair() { fail Refusal.needs_no_chair(id) }
  }

  free = movers.filter(id => not plan.pinned.has(id))
  if free.is_empty() and movers.first() is some(id) { fail Refusal.pinned(id) }
  free
}

// How many of a table's chairs are empty, or would be if `movers` stood up.
pub fn room_for(plan: Plan, movers: [GuestId], table: TableId) -> Int {
  claim result == plan.tables[table].chairs - others_at(plan, movers, table).size

  plan.tables[table].chairs
    - plan.seats.count((id, seat) => seat.table == table and not movers.has(id))
}

// Changes a table. If it loses chairs, the empty ones go first, and its guests close up in order.
pub fn change_table(edit plan: Plan, id: TableId, take table: Table) {
  claim keeps_pins(old plan, plan) and identical(plan.guests, (old plan).guests)
  claim if fails { identical(plan, old plan) } else { plan.tables.get(id) == old table }

  // Nobody is sent to another table, and only this one's guests can lose their chairs.
  claim every guest, seat in plan.seats { (old plan).table_of(guest) == seat.table }
  claim every guest, seat in (old plan).seats { seat.table == id or plan.seats.get(guest) == seat }

  if not plan.tables.has(id) { fail Refusal.gone }
  var draft = copy plan
  for _ in table.chairs..plan.tables[id].chairs {
    invariant closes_up(plan, draft, id)

    is_in_the_way = draft.seats.any((_, seat) => seat.table == id and seat.chair >= table.chairs)
    if is_in_the_way { close_last_gap(edit draft, id) }
  }

  draft.change_table(id, table)
  plan = draft
}

// Takes one empty chair away from a table.
pub fn remove_chair(edit plan: Plan, seat: Seat) {
  claim keeps_pins(old plan, plan)
  claim promises.changes_only_seats_and_chairs(old plan, plan)

  table = copy plan.tables[seat.table]
  chairs = ChairCount.of(table.chairs - 1) else fail Refusal.gone
  close_gap(edit plan, seat)
  plan.change_table(seat.table, Table { ..table, chairs })
}

fn close_last_gap(edit plan: Plan, table: TableId) {
  claim closes_up(old plan, plan, table)

  row = parties.row(plan, table)
  last_taken = row.find_last_where(chair => chair is not none) else return
  chair = row[..last_taken].find_last_where(occupant => occupant is none) else return
  close_gap(edit plan, Seat { table, chair })
}

// Those who sit after the gap move up by one chair, stepping past any pinned guest.
fn close_gap(edit plan: Plan, first_gap: Seat) {
  claim closes_up(old plan, plan, first_gap.table)

  var gap = first_gap
  for chair, occupant in parties.row(plan, gap.table) {
    invariant closes_up(old plan, plan, first_gap.table) and gap.table == first_gap.table

    if chair <= gap.chair { continue }
    if occupant is some(id) {
      if plan.pinned.has(id) { continue }
      plan.sit(id, gap)
    }

    gap.chair = chair
  }
}

// At most, guests who aren't pinned have changed chairs at this one table.
spec fn closes_up(before: Plan, after: Plan, table: TableId) -> Bool {
  keeps_pins(before, after) and changes_only_seats(before, after) and every id: GuestId {
    after.table_of(id) == before.table_of(id)
      and (before.table_of(id) == table or after.seats.get(id) == before.seats.get(id))
  }
}
