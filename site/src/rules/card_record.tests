import ./guests { Guest }
import ./sketch { cancel, id_of, sketch, table_named }
import ./tables { Seat, Table }

const noon = Moment.from_seconds(43_200)

fn words(batch: [Card]) -> List<Text> { batch.map(card => "{card.name} at {card.table}") }

test "only a new name or a new table means a new card" {
  var wedding = sketch(["Ada Bo Cy Di _", "Eve _"]), printed = Printed {}
  (oak, elm) = (table_named(wedding, "Oak"), table_named(wedding, "Elm"))
  printed.add(place_cards.of(wedding.plan), noon)
  wedding.plan.sit(id_of(wedding, "Ada"), Seat { table: oak, chair: 4 })
  expect changed_cards(wedding.plan, printed) == []

  wedding.plan.sit(id_of(wedding, "Bo"), Seat { table: elm, chair: 1 })
  cancel(edit wedding, "Cy")
  di = id_of(wedding, "Di")
  wedding.change_guest(di, Guest { ..wedding.plan.guests[di], first_name: "Diana" })
  expect words(changed_cards(wedding.plan, printed)) == ["Diana at Oak", "Bo at Elm"]
  expect words(outdated_cards(wedding.plan, printed)) == ["Bo at Oak", "Cy at Oak", "Di at Oak"]

  printed.add(changed_cards(wedding.plan, printed), noon)
  wedding.plan.change_table(elm, Table { ..wedding.plan.tables[elm], name: "Larch" })
  expect words(changed_cards(wedding.plan, printed)) == ["Eve at Larch", "Bo at Larch"]
}

test "a guest who moves back needs a card again, if theirs was replaced meanwhile" {
  var wedding = sketch(["Ada", "_"]), printed = Printed {}
  ada = id_of(wedding, "Ada")
  for table in ["Oak", "Elm", "Oak"] {
    wedding.plan.sit(ada, Seat { table: table_named(wedding, table), chair: 0 })
    expect words(changed_cards(wedding.plan, printed)) == ["Ada at {table}"]
    printed.add(changed_cards(wedding.plan, printed), noon)
  }

  expect words(outdated_cards(wedding.plan, printed)) == ["Ada at Elm"]
  printed.throw_away_outdated(wedding.plan, noon)
  expect outdated_cards(wedding.plan, printed) == [] and changed_cards(wedding.plan, printed) == []
}

test "a record that's changed is newer than it was, even by a clock that's behind" {
  plan = sketch(["Ada"]).plan
  var printed = Printed {}
  printed.add(place_cards.of(plan), noon)
  earlier = copy printed
  printed.throw_away_outdated(Plan(), noon - 1h)
  expect printed.is_newer_than(earlier) and not earlier.is_newer_than(printed)
}
