import ./sketch { id_of, sketch }

test "a circle's name is spelled as it was first, and given only once" {
  plan = sketch(["Ada1"]).plan
  expect spelled_as_before(plan, [" circle 1", "Choir", "CHOIR", " "]) == ["Circle 1", "Choir"]
}

test "circles are listed by name, and can be added, merged and removed" {
  var wedding = sketch(["Ada21 Bo2 Cy"])
  (ada, bo, cy) = (id_of(wedding, "Ada"), id_of(wedding, "Bo"), id_of(wedding, "Cy"))
  save(edit wedding.plan, Circle { name: "circle 1", members: [ada, cy] })
  expect all(wedding.plan) == [
    Circle { name: "Circle 1", members: [ada, cy] },
    Circle { name: "Circle 2", members: [ada, bo] },
  ]
  save(edit wedding.plan, Circle { name: "", members: [] }, replaces: "Circle 1")
  expect all(wedding.plan).map(circle => circle.members) == [[ada, bo]]
}

test "a circle that's renamed, even just by a capital, keeps its place among a guest's circles" {
  var wedding = sketch(["Ada21"])
  ada = id_of(wedding, "Ada")
  save(edit wedding.plan, Circle { name: "CIRCLE 2", members: [ada] }, replaces: "Circle 2")
  expect wedding.plan.guests[ada].circles == ["CIRCLE 2", "Circle 1"]
}
