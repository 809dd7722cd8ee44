import test_tabs { css }
import ../helpers { chair_of, open_with, rows_shown, unseated_shown }
import ../rules/sketch { sketch, table_named, with_last_names, with_top_table }
import ../rules/tables { Table }

with test_tabs

test "a table needs chairs and a name of its own" {
  tab = open_with(sketch(["_ _"]))
  tab.click("Add a table")
  expect tab.value("Name") == "Table 2" and tab.value("Chairs") == "2"
  for (name, chairs, problem) in [
    (" ", "3", "Give the table a name."),
    ("oak ", "3", "Another table is called oak."),
    ("Elm", "", "Say how many chairs it has."),
  ] {
    tab.type("Name", name)
    tab.type("Chairs", chairs)
    tab.click("Save")
    expect tab.is_visible(problem)
  }

  tab.type("Chairs", "3")
  tab.click("Save")
  expect rows_shown(tab) == ["_ _", "_ _ _"]
}

test "a new table has a name that's free, and is like the last one that isn't a top table" {
  var wedding = with_top_table(sketch(["_ _ _ _ _", "_ _ _ _ _ _", "_ _ _"]), "Ash")
  (first, second) = (table_named(wedding, "Oak"), table_named(wedding, "Elm"))
  wedding.plan.change_table(first, Table { ..wedding.plan.tables[first], name: "Table 4" })
  wedding.plan.change_table(second, Table { ..wedding.plan.tables[second], shape: :across })
  tab = open_with(wedding)
  tab.click("Add a table")
  expect tab.value("Name") == "Table 5" and tab.value("Chairs") == "6"
  expect tab.value("Shape") == "across"
}

test "a table that's made too small, or removed, says how many it will unseat" {
  tab = open_with(sketch(["Ada _ Bo Cy"]))
  tab.press_in("Table Oak", "enter")
  tab.type("Chairs", "2")
  expect tab.is_visible("1 guest will become unseated.")
  tab.click("Save")
  expect rows_shown(tab) == ["Ada Bo"] and unseated_shown(tab) == ["Cy"]
  tab.press_in("Table Oak", "enter")
  tab.click("Remove, and unseat 2")
  expect unseated_shown(tab) == ["Ada", "Bo", "Cy"] and tab.is_visible("The room is empty")
}

test "a pin goes with its table, and Undo brings both back" {
  tab = open_with(with_last_names(sketch(["Ada! Abe", "_ _"]), [("Ada Abe", "Lee")]))
  tab.press_in("Table Oak", "enter")
  for label in ["Remove, and unseat 2", "Seat Ada & Abe Lee", "Table Elm"] { tab.click(label) }
  expect rows_shown(tab) == ["Ada Abe"] and tab.count(css(".pin")) == 0
  for _ in 0..2 { tab.click("Undo") }
  expect rows_shown(tab) == ["Ada Abe", "_ _"] and tab.count(css(".pin")) == 1
  tab.click(chair_of("Ada"))
  expect tab.is_visible("Unpin")
}

test "a table is moved by a drag or by the arrow keys, and shows which it would adjoin" {
  tab = open_with(sketch(["_", "_", "_"]))
  (room, oak) = (css(".plan"), css(".furniture:has([aria-label='Table Oak'])"))
  tab.point_at(room, 0.0, 0.0)
  tab.pointer_down()
  tab.point_at(room, 520.0, 250.0)
  expect tab.texts(css(".adjoining .name")) == ["Ash"]
  tab.pointer_up()
  expect tab.attribute(oak, "transform") == "translate(520 250)"
    and not tab.is_visible(css("dialog"))
  tab.press_in("Table Oak", "left")
  expect tab.attribute(oak, "transform") == "translate(510 250)"
}

test "a table that's moved by the keys shows which it adjoins, until the focus leaves" {
  tab = open_with(sketch(["_", "_", "_"]))
  tab.press_in("Table Oak", "right")
  expect tab.texts(css(".adjoining .name")) == ["Elm"]
  tab.focus("Table Ash")
  expect tab.count(css(".adjoining")) == 0
}
