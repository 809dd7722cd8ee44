// The room as a whole: how large it is, what's at a point of it, and where a new table can go.
import ./parties
import ./plan { Plan }
import ./tables { ChairCount, Coordinate, Point, Seat, Table, TableId, chair_radius }

const margin = 24
const least_size = 640
const aisle = 42
const table_spacing = 250

pub data Bounds { left: Int, top: Int, width: Int, height: Int }

pub type Spot = chair(Seat) | table(TableId)

pub fn Spot.table_id(self) -> TableId {
  match self {
    :chair(seat) => seat.table
    :table(id) => id
  }
}

// A box round all the tables. It's never so small that one table would fill the screen.
pub fn bounds(plan: Plan) -> Bounds {
  all = plan.tables.values()
  (left, width) = span(all.map(it => (it.x, it.footprint().half_width + it.footprint().rounding)))
  (top, height) = span(all.map(it => (it.y, it.footprint().half_depth + it.footprint().rounding)))
  Bounds { left, top, width, height }
}

// The start and the length of a stretch that covers each middle, and its reach to either side.
fn span(items: [(Int, Int)]) -> (Int, Int) {
  low = items.map(((middle, reach)) => middle - reach).min() else 0
  high = items.map(((middle, reach)) => middle + reach).max() else 0
  length = max(high - low + 2 * margin, least_size)
  ((low + high - length) / 2, length)
}

// Where tables overlap, the later one is drawn on top, and so it's the one that's found.
pub fn spot_at(plan: Plan, point: Point) -> Spot? {
  for id in plan.tables.keys().reversed() {
    table = plan.tables[id]
    for chair in 0..table.chairs {
      middle = table.chair_point(chair)
      if (point.x - middle.x).hypot(point.y - middle.y) <= F64(chair_radius + 3) {
        return :chair(Seat { table: id, chair })
      }
    }

    area = table.footprint()
    across = max(0.0, (point.x - F64(table.x)).abs() - F64(area.half_width))
    down = max(0.0, (point.y - F64(table.y)).abs() - F64(area.half_depth))
    if across.hypot(down) <= F64(area.rounding) { return :table(id) }
  }

  none
}

// Moves a table to the free place that's nearest the middle of the room, if there's one.
pub fn placed_clear(plan: Plan, take table: Table) -> Table {
  var places = List<(Coordinate, Coordinate)>()
  for row in -8..=8 {
    for column in -8..=8 { places.push((column * table_spacing, row * table_spacing)) }
  }

  for (x, y) in places.sorted_by(((x, y)) => (x * x + y * y, y < 0)) {
    (table.x, table.y) = (x, y)
    if not plan.tables.any((_, other) => table.is_within(margin, other)) { break }
  }

  table
}

// Where to stand some equal round tables so that they fill a roughly square room, row by row.
pub fn rows_of_tables(count: Int, chairs: ChairCount) -> List<(Coordinate, Coordinate)> {
  pitch = 2 * Table { name: "Any", shape: :round, chairs, x: 0, y: 0 }.footprint().rounding + aisle
  var columns = 1
  while columns * columns < count { columns += 1 }
  List.filled_by(
    count,
    at => ((at % columns - columns / 2) * pitch, (at / columns - columns / 2) * pitch),
  )
}

// Each chair whose guest has a housemate on the next one.
pub fn linked_chairs(plan: Plan, table: TableId) -> List<Int> {
  households = parties.row(plan, table).map(chair => chair.map(id => plan.guests[id].household))
  links = if plan.tables[table].is_circuit() and households.size > 2 {
    households.size
  } else {
    households.size - 1
  }

  List.filled_by(links, chair => chair).filter(chair => {
    households[chair] is not none and households[chair] == households[(chair + 1) % households.size]
  })
}
