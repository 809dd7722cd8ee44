fn table_at(shape: Shape, chairs: ChairCount, x: Coordinate, y: Coordinate) -> Table {
  Table { name: "Oak", shape, chairs, x, y }
}

test "round tables adjoin when their chairs are within earshot" {
  // Eight chairs reach 104 from the middle, so the limit is 104 + 90 + 104.
  middle = table_at(:round, 8, 0, 0)
  expect middle.adjoins(table_at(:round, 8, 298, 0))
  expect not middle.adjoins(table_at(:round, 8, 299, 0))
  expect middle.adjoins(table_at(:round, 8, 0, -250))
  expect not middle.adjoins(table_at(:round, 8, 250, -250))
}

test "a long table adjoins whatever is near its ends" {
  beside = table_at(:round, 8, 450, 0)
  expect table_at(:across, 20, 0, 0).adjoins(beside)
  expect not table_at(:down, 20, 0, 0).adjoins(beside)
}

test "chairs never overlap, and stay inside the footprint" (shape: Shape, chairs: ChairCount) {
  table = table_at(shape, chairs, 0, 0)
  area = table.footprint()
  for chair in 0..chairs {
    here = table.chair_point(chair)
    expect here.x.abs() <= F64(area.half_width + area.rounding - chair_radius)
    expect here.y.abs() <= F64(area.half_depth + area.rounding - chair_radius)
    for earlier in 0..chair {
      there = table.chair_point(earlier)
      expect (here.x - there.x).hypot(here.y - there.y) >= F64(2 * chair_radius)
    }
  }
}

test "a long table's chairs run along one side and back down the other" {
  table = table_at(:across, 4, 100, 0)
  points = List.filled_by(4, chair => table.chair_point(chair)).map(it => (it.x, it.y))
  expect points == [(71.0, -56.0), (129.0, -56.0), (129.0, 56.0), (71.0, 56.0)]
}

type Nearby = Int where -700 <= it <= 700

test "two tables adjoin if any of their chairs are within earshot" (
  shapes: (Shape, Shape),
  chairs: (ChairCount, ChairCount),
  x: Nearby,
  y: Nearby,
) {
  (one, other) = (table_at(shapes.0, chairs.0, 0, 0), table_at(shapes.1, chairs.1, x, y))
  for here in List.filled_by(one.chairs, chair => one.chair_point(chair)) {
    for there in List.filled_by(other.chairs, chair => other.chair_point(chair)) {
      // A chair is 52 across, so this is a gap of a chair and a half between the two.
      if (here.x - there.x).hypot(here.y - there.y) <= 52.0 + 78.0 { expect one.adjoins(other) }
    }
  }
}
