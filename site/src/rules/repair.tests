import ./dishes
import ./sketch { id_of, sketch, table_named }
import ./tables { Seat, Table }
import ./wedding { Wedding }

// Each move is a guest, a table and a chair.
fn repair_by(wedding: Wedding, moves: [(Str, Str, Int)]) -> Repair? {
  var after = copy wedding.plan
  for (name, table, chair) in moves {
    after.set_pinned(id_of(wedding, name), false)
    after.sit(id_of(wedding, name), Seat { table: table_named(wedding, table), chair })
  }

  Repair.of(wedding.plan, after)
}

test "a couple can be moved together, but not one without the other" {
  wedding = sketch(["Ada Abe", "_ _"])
  expect repair_by(wedding, [("Ada", "Elm", 0), ("Abe", "Elm", 1)]) is not none
  expect repair_by(wedding, [("Ada", "Elm", 0)]) is none
}

test "a waiting party is seated whole, at one table" {
  wedding = sketch(["_ _", "_"], unseated: "Ada Abe Ari~")
  expect repair_by(wedding, [("Ada", "Oak", 0), ("Abe", "Oak", 1)]) is not none
  expect repair_by(wedding, [("Ada", "Oak", 0)]) is none
  expect repair_by(wedding, [("Ada", "Oak", 0), ("Abe", "Elm", 0)]) is none
}

test "a latecomer can't be seated away from their partner, or in someone else's place" {
  wedding = sketch(["Ada Bo _", "_"], unseated: "Abe")
  expect repair_by(wedding, [("Abe", "Oak", 2)]) is not none
  expect repair_by(wedding, [("Abe", "Elm", 0)]) is none
  expect repair_by(wedding, [("Abe", "Oak", 1)]) is none
}

test "a pinned guest can't be moved by even one chair" {
  expect repair_by(sketch(["Ada! _"]), [("Ada", "Oak", 1)]) is none
}

test "a repair can't add a pin or move a table" {
  wedding = sketch(["Ada _"])
  oak = table_named(wedding, "Oak")
  var pinned = copy wedding.plan, moved = copy wedding.plan
  pinned.set_pinned(id_of(wedding, "Ada"), true)
  moved.change_table(oak, Table { ..moved.tables[oak], y: 100 })
  expect Repair.of(wedding.plan, pinned) is none
  expect Repair.of(wedding.plan, moved) is none
}

test "a repair can't change the menu" {
  plan = sketch(["Ada _"]).plan
  var after = copy plan
  _ = after.add_dish(dishes.Dish { name: "Beef" })
  expect Repair.of(plan, after) is none
}

test "a repair is refused once the plan has changed" {
  var wedding = sketch(["Ada _"])
  repair = repair_by(wedding, [("Ada", "Oak", 1)]) else panic("that move is allowed")
  wedding.plan.set_pinned(id_of(wedding, "Ada"), true)
  expect repair.apply(edit wedding.plan) fails Refusal.gone
}
