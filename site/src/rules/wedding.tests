import ./sketch { cancel, id_of, rows_of, sketch, with_feud }

test "a feud is entered once, whichever way round, and goes when either guest is removed" {
  var wedding = with_feud(with_feud(sketch(["Ada Bo Cy"]), "Ada", "Bo"), "Bo", "Ada")
  expect wedding.feuds.size == 1
  expect wedding.are_feuding(id_of(wedding, "Ada"), id_of(wedding, "Bo"))
  expect not wedding.are_feuding(id_of(wedding, "Ada"), id_of(wedding, "Cy"))
  wedding.remove_guest(id_of(wedding, "Ada"))
  expect wedding.feuds.is_empty()
}

test "a cancellation leaves a vacancy, which is open until someone takes the chair" {
  var wedding = sketch(["Ada Bo Cy"], unseated: "Di")
  cancel(edit wedding, "Bo")
  expect rows_of(wedding.plan) == ["Ada _ Cy"]
  vacancy = copy wedding.vacancies[0]
  expect vacancy.is_open(wedding.plan)
  wedding.plan.sit(id_of(wedding, "Di"), vacancy.seat)
  expect not vacancy.is_open(wedding.plan)
}

test "a guest who goes to No reply yet before canceling leaves no vacancy" {
  var wedding = sketch(["Ada Bo"])
  bo = id_of(wedding, "Bo")
  wedding.change_guest(bo, Guest { ..wedding.plan.guests[bo], reply: :awaited })
  cancel(edit wedding, "Bo")
  expect wedding.vacancies.is_empty()
}
