import ./sketch { sketch, table_named }

test "the bounds cover every chair, with a margin" {
  // The tables stand at 0, 260 and 520, and each reaches 104 from its middle.
  expect bounds(sketch(["_", "_", "_"]).plan)
    == Bounds { left: -128, top: -320, width: 776, height: 640 }
  expect bounds(Plan()) == Bounds { left: -320, top: -320, width: 640, height: 640 }
}

test "a point is on a chair, on a table or on the floor" {
  wedding = sketch(["_ _ _ _", "_ _ _ _"])
  elm = table_named(wedding, "Elm")
  expect spot_at(wedding.plan, Point { x: 338.0, y: 10.0 }) == :chair(Seat { table: elm, chair: 1 })
  expect spot_at(wedding.plan, Point { x: 260.0, y: 10.0 }) == :table(elm)
  expect spot_at(wedding.plan, Point { x: 130.0, y: 10.0 }) is none
}

test "new tables never overlap" (shapes: [(tables.Shape, ChairCount); 8]) {
  var plan = Plan()
  for (shape, chairs) in shapes {
    table = placed_clear(plan, Table { name: "Oak", shape, chairs, x: 0, y: 0 })
    expect not plan.tables.any((_, other) => table.is_within(0, other))
    _ = plan.add_table(table)
  }
}

test "housemates are linked only where they're next to each other" {
  wedding = sketch(["Ada Bo Bea _ _ Cy Di Cal Abe"])
  expect linked_chairs(wedding.plan, table_named(wedding, "Oak")) == [1, 8]
}

test "a new room's tables stand in rows, and the largest room fits" {
  expect rows_of_tables(5, 8) == [(-250, -250), (0, -250), (250, -250), (-250, 0), (0, 0)]
  expect rows_of_tables(100, tables.most_chairs).size == 100
}
