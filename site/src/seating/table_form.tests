import test_tabs { css }
import ../helpers { open_with, rows_shown, unseated_shown }
import ../rules/sketch { sketch }

with test_tabs

test "a table needs chairs and a name of its own" {
  tab = open_with(sketch(["_ _"]))
  tab.click("Add a table")
  expect tab.value("Name") == "Table 2" and tab.value("Chairs") == "2"
  for (name, chairs, problem) in [
    (" ", "3", "Give the table a name."),
    ("oak ", "3", "Another table is called oak."),
    ("Elm", "", "Say how many chairs it has."),
  ] {
    tab.type("Name", name)
    tab.type("Chairs", chairs)
    tab.click("Save")
    expect tab.is_visible(problem)
  }

  tab.type("Chairs", "3")
  tab.click("Save")
  expect rows_shown(tab) == ["_ _", "_ _ _"]
}

test "a table that's made too small, or removed, says how many it will unseat" {
  tab = open_with(sketch(["Ada _ Bo Cy"]))
  tab.press_in("Table Oak", "enter")
  tab.type("Chairs", "2")
  expect tab.is_visible("1 guest will become unseated.")
  tab.click("Save")
  expect rows_shown(tab) == ["Ada Bo"] and unseated_shown(tab) == ["Cy"]
  tab.press_in("Table Oak", "enter")
  tab.click("Remove, and unseat 2")
  expect unseated_shown(tab) == ["Ada", "Bo", "Cy"] and tab.is_visible("The room is empty")
}

test "a table is moved by a drag or by the arrow keys, and shows which it would adjoin" {
  tab = open_with(sketch(["_", "_", "_"]))
  (room, oak) = (css(".plan"), css(".furniture:has([aria-label='Table Oak'])"))
  tab.point_at(room, 0.0, 0.0)
  tab.pointer_down()
  tab.point_at(room, 520.0, 250.0)
  expect tab.texts(css(".adjoining .name")) == ["Ash"]
  tab.pointer_up()
  expect tab.attribute(oak, "transform") == "translate(520 250)"
    and not tab.is_visible(css("dialog"))
  tab.press_in("Table Oak", "left")
  expect tab.attribute(oak, "transform") == "translate(510 250)"
}

test "a table that's moved by the keys shows which it adjoins, until the focus leaves" {
  tab = open_with(sketch(["_", "_", "_"]))
  tab.press_in("Table Oak", "right")
  expect tab.texts(css(".adjoining .name")) == ["Elm"]
  tab.focus("Table Ash")
  expect tab.count(css(".adjoining")) == 0
}
