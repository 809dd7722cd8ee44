import ./dishes { Dish }
import ./sketch { DrawnDinner, change, dinner, dish_named, id_of, sketch }
import ./wedding { Wedding }

fn totals_in(totals: Map<Heading, Int>) -> Text {
  totals.map((heading, total) => "{heading.label()} {total}").join(", ")
}

// Each table's counts and its lines, and then those who aren't seated.
fn outline(wedding: Wedding) -> List<Text> {
  sheet = overview(wedding.plan)
  sheet.sections.map(it => "{it.table.name}: {totals_in(it.counts)}: {names_in(sheet, it.guests)}")
    + [names_in(sheet, sheet.unseated)]
}

fn names_in(sheet: Overview, ids: [GuestId]) -> Text {
  ids
    .map(id => "{sheet.order.lines[id].name} {sheet.order.lines[id].place?.chair else 0}")
    .join(", ")
}

fn totals(wedding: Wedding) -> Text { totals_in(order(wedding.plan).totals) }

test "the sheet counts those who are coming, and a baby goes with their adult" {
  var wedding = dinner()
  opening = "Beef 2, Risotto 2, Pasta 1, Not chosen 1, Adults 5, Children 1, Babies 1"
  expect totals(wedding) == opening and overview(wedding.plan).awaited == 1
  expect outline(wedding) == [
    "Oak: Beef 1, Risotto 1, Pasta 1: Ada Lee 1, Abe Lee 2, Amy Lee 2, Ali Lee 3",
    "Elm: Beef 1, Not chosen 1: Bo Ray 1, Bea Ray 3",
    "Cy Fox 0",
  ]

  wedding.plan.unseat(id_of(wedding, "Abe"))
  expect outline(wedding)[2] == "Cy Fox 0, Abe Lee 0, Amy Lee 0" and totals(wedding) == opening
}

test "those whose dish is removed count as Not chosen" {
  var wedding = dinner()
  wedding.plan.remove_dish(dish_named(wedding, "Beef"))
  expect totals(wedding) == "Risotto 2, Pasta 1, Not chosen 3, Adults 5, Children 1, Babies 1"
}

test "a child who becomes an adult hasn't chosen, and one who becomes a baby needn't" {
  var wedding = dinner()
  change(edit wedding, "Ali", it => it.age = :adult)
  expect totals(wedding)
    == "Beef 2, Risotto 2, Pasta 0, Not chosen 2, Adults 6, Children 0, Babies 1"
  wedding = dinner()
  change(edit wedding, "Ali", it => it.age = :baby)
  expect totals(wedding)
    == "Beef 2, Risotto 2, Pasta 0, Not chosen 1, Adults 5, Children 0, Babies 2"
}

test "an empty table is listed, a baby follows an adult who is later in the alphabet, and one with no lap is unseated" {
  expect outline(sketch(["_", "_ Axel"], unseated: "Abe~ Bo~"))
    == ["Oak: : ", "Elm: Not chosen 1: Axel 2, Abe 2", "Bo 0"]
}

test "a dish that's named like another total is counted by itself" {
  var wedding = sketch(["Ada Bo Cy"])
  odd = wedding.plan.add_dish(Dish { name: "Not chosen" })
  change(edit wedding, "Ada", it => it.dish = odd)
  expect totals(wedding) == "Not chosen 1, Not chosen 2, Adults 3, Children 0, Babies 0"
}

test "the sheet has everyone who is coming once, in order, and a plate for each chair" (
  drawn: DrawnDinner,
) {
  plan = drawn.wedding().plan
  sheet = overview(plan)

  // This walks round the room, as a waiter would.
  var walked = List<GuestId>()
  listed = seating_list.of(plan).map(entry => entry.guest)
  for table in plan.tables.keys() {
    for sitter in parties.seated_at(plan, table) {
      walked.push(sitter)
      walked.append(listed.filter(id => id != sitter and parties.sitter(plan, id) == sitter))
    }
  }

  expect sheet.sections.flat_map(it => copy it.guests) == walked
  expect sheet.unseated == listed.filter(id => not walked.has(id))
  plates = sheet.order.totals.filter((heading, _) => heading is not :age(_))
  expect plates.values().sum() == plan.seats.size + plan.unseated().size
  expect plates.values().first_items(plan.menu.size)
    == plan.menu.keys().map(dish => listed.count(id => plan.guests[id].dish == dish))
}
