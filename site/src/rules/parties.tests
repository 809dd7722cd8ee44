import ./sketch { cancel, id_of, sketch, table_named }

test "a run of chairs may wrap round a table, unless it's a top table" {
  expect is_side_by_side([2, 1, 3], 8, true) and is_side_by_side([5], 8, true)
  expect is_side_by_side([7, 0], 8, true) and not is_side_by_side([7, 0], 8, false)
  expect is_side_by_side([0, 1, 2], 3, true)
  expect not is_side_by_side([1, 3], 8, true)
}

test "a guest's company is the part of their party that's with them" {
  wedding = sketch(["Ada Abe Bo", "Al _"], unseated: "Amy Ari~")
  expect name(wedding.plan, company(wedding.plan, id_of(wedding, "Abe"))) == "Ada & Abe"
  expect name(wedding.plan, company(wedding.plan, id_of(wedding, "Amy"))) == "Amy"
}

test "a baby is on the chosen lap, or else on that of another adult of the household" {
  var wedding = sketch(["Ali- Ada", "Abe Bo"], unseated: "Ari~")
  ari = id_of(wedding, "Ari")
  expect whereabouts(wedding.plan, ari) == table_named(wedding, "Oak")
  wedding.change_guest(ari, Guest { ..wedding.plan.guests[ari], lap: id_of(wedding, "Abe") })
  expect whereabouts(wedding.plan, ari) == table_named(wedding, "Elm")
  cancel(edit wedding, "Abe")
  expect whereabouts(wedding.plan, ari) == table_named(wedding, "Oak")
  cancel(edit wedding, "Ada")
  expect whereabouts(wedding.plan, ari) is none
}
