import ./dishes { Dish }
import ./seating_list
import ./sketch { DrawnDinner, cancel, change, dinner, dish_named, id_of, table_named }
import ./tables { Seat, Table }
import ./wedding { Wedding }

fn brief(line: Line?) -> Text {
  it = line else return "-"
  "{it.name} {it.place?.table else "-"} {it.place?.chair else 0} {it.dish else "-"} {it.note}".trim()
}

// The changed lines, and then the changed totals.
fn since(handed: Wedding, today: Wedding) -> List<Text> {
  listed = changes(catering.order(handed.plan), catering.order(today.plan))
  listed.lines.map(it => "{brief(it.was)} > {brief(it.now)}")
    + listed.totals.map(it => "{it.heading.label()} {it.was else -1} > {it.now else -1}")
}

test "two guests who trade chairs take the baby along, and no total differs" {
  var wedding = dinner()
  (ada, oak) = (id_of(wedding, "Ada"), table_named(wedding, "Oak"))
  wedding.plan.sit(ada, Seat { table: oak, chair: 1 })
  expect since(dinner(), wedding) == [
    "Abe Lee Oak 2 Risotto > Abe Lee Oak 1 Risotto",
    "Ada Lee Oak 1 Beef No nuts > Ada Lee Oak 2 Beef No nuts",
    "Amy Lee Oak 2 - No egg > Amy Lee Oak 1 - No egg",
  ]

  wedding.plan.sit(ada, Seat { table: oak, chair: 0 })
  expect since(dinner(), wedding) == []
}

test "a guest who is removed keeps their place in the order, and one who is renamed takes a new one" {
  var wedding = dinner()
  wedding.remove_guest(id_of(wedding, "Cy"))
  change(edit wedding, "Ali", it => it.last_name = "Zee")
  change(edit wedding, "Bo", it => it.age = :child)
  expect since(dinner(), wedding) == [
    "Cy Fox - 0 Risotto Vegan > -",
    "Bo Ray Elm 1 Beef > Bo Ray Elm 1 Beef",
    "Ali Lee Oak 3 Pasta > Ali Zee Oak 3 Pasta",
    "Risotto 2 > 1",
    "Adults 5 > 3",
    "Children 1 > 2",
  ]
}

test "a dish goes by its name, and one that joins or leaves the menu is a change even at zero" {
  var renamed = dinner(), longer = dinner()
  renamed.plan.rename_dish(dish_named(renamed, "Pasta"), "Pizza")
  expect since(dinner(), renamed)
    == ["Ali Lee Oak 3 Pasta > Ali Lee Oak 3 Pizza", "Pizza -1 > 1", "Pasta 1 > -1"]

  _ = longer.plan.add_dish(Dish { name: "Trout" })
  expect since(dinner(), longer) == ["Trout -1 > 0"] and since(longer, dinner()) == ["Trout 0 > -1"]
}

test "nothing is a change unless it reads differently" {
  var handed = dinner()
  change(edit handed, "Bo", it => (it.first_name, it.last_name) = ("Bo", "Jo Ray"))
  var today = copy handed
  change(edit today, "Bo", it => (it.first_name, it.last_name) = ("Bo Jo", "Ray"))
  cancel(edit today, "Di")
  elm = table_named(today, "Elm")
  today.plan.change_table(elm, Table { ..today.plan.tables[elm], shape: :across, chairs: 6 })
  today.plan.remove_dish(dish_named(today, "Pasta"))
  pasta = today.plan.add_dish(Dish { name: "Pasta" })
  change(edit today, "Ali", it => it.dish = pasta)
  expect since(handed, today) == []
}

test "making the listed changes to one wedding's lines and totals gives another's" (
  first: DrawnDinner,
  second: DrawnDinner,
) {
  (handed, today) = (catering.order(first.wedding().plan), catering.order(second.wedding().plan))
  var amended = copy handed
  listed = changes(handed, today)
  for made in listed.lines {
    expect made.was != made.now and amended.lines.swap_remove(made.guest) == made.was
    if made.now is some(line) { amended.lines[made.guest] = line }
  }

  for made in listed.totals {
    expect made.was != made.now and amended.totals.swap_remove(made.heading) == made.was
    if made.now is some(total) { amended.totals[made.heading] = total }
  }

  expect amended == today
  staying = listed.lines.filter(it => it.now is not none).map(it => it.guest)
  in_list = seating_list.of(second.wedding().plan).map(entry => entry.guest)
  expect staying == in_list.filter(id => staying.has(id))
}
