import ./sketch { cancel, sketch }

test "there's no card for a baby, for the unseated or for anyone who isn't coming" {
  var wedding = sketch(["Bo Cy", "Ada"], unseated: "Ari~ Di")
  cancel(edit wedding, "Cy")
  expect of(wedding.plan).map(card => "{card.name} at {card.table}") == ["Bo at Oak", "Ada at Elm"]
}
