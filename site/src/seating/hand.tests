import test_tabs { css }
import ../helpers { chair_of, open_with, rows_shown, toasts_shown, unseated_shown }
import ../rules/sketch { sketch, with_feud }

with test_tabs

test "a household is dragged from the list to a table, and is there after a reload" {
  tab = open_with(sketch(["Bo _ _ _", "_ _"], unseated: "Ada Abe Ari~ Cy"))
  expect unseated_shown(tab) == ["Ada", "Abe", "Cy"] and tab.is_visible("Ari, on a lap")
  tab.drag("Seat Ada & Abe", "Table Oak")
  tab.reload()
  expect rows_shown(tab) == ["Bo Ada Abe _", "_ _"] and unseated_shown(tab) == ["Cy"]
  expect tab.texts(css(".baby")) == ["A"] and tab.count(css(".link")) == 1
  expect tab.texts(css(".table .free")) == ["1 free", "2 free"]
}

test "a drag from a chair moves the household, or one guest if that's chosen" {
  tab = open_with(sketch(["Ada Abe Bo", "_ _ _ _"]))
  tab.drag(chair_of("Abe"), "Empty, Elm chair 2")
  expect rows_shown(tab) == ["_ _ Bo", "_ Abe Ada _"]
  tab.click("One guest")
  tab.drag(chair_of("Ada"), chair_of("Bo"))
  expect rows_shown(tab) == ["_ _ Ada", "_ Abe Bo _"]
  tab.drag(chair_of("Bo"), css("#waiting"))
  expect unseated_shown(tab) == ["Bo"]
}

test "a party that doesn't fit, and a pinned guest, stay where they were" {
  tab = open_with(sketch(["Ada Abe", "Bo! _"]))
  tab.drag(chair_of("Ada"), "Table Elm")
  expect toasts_shown(tab).contains("Elm has room for 1, and they need 2.")
  tab.drag(chair_of("Bo"), "Empty, Elm chair 2")
  expect toasts_shown(tab).contains("Bo is pinned to that chair.")
  expect rows_shown(tab) == ["Ada Abe", "Bo _"] and not tab.is_visible(css(".prompt"))
}

test "a household can't be dragged away from its pinned member" {
  set_time_limit(120s)
  tab = open_with(sketch(["Ada! Abe _", "Bo Bea _"]))
  tab.drag(chair_of("Abe"), each(chair_of("Bo"), "Table Elm", css("#waiting")))
  expect rows_shown(tab) == ["Ada Abe _", "Bo Bea _"] and tab.is_disabled("Undo")
  expect toasts_shown(tab).contains("Ada is pinned at Oak")
}

test "nor can it be moved away by clicks, and it's still held for another choice" {
  tab = open_with(sketch(["Ada! Abe _", "Bo Bea _"]))
  tab.click(chair_of("Abe"))
  tab.click("Move the household")
  tab.focus("Table Elm")
  expect tab.count(css(".landing")) == 0
  tab.click("Table Elm")
  expect rows_shown(tab) == ["Ada Abe _", "Bo Bea _"]
  expect toasts_shown(tab).contains("Ada is pinned at Oak")
  tab.click("Empty, Oak chair 3")
  expect rows_shown(tab) == ["Ada _ Abe", "Bo Bea _"]
}

test "at its pinned member's table, the rest of a household take only empty chairs" {
  tab = open_with(sketch(["Ada! Bo _ Bea", "Abe _"]))
  tab.drag(chair_of("Abe"), chair_of("Bo"))
  expect rows_shown(tab) == ["Ada Bo Abe Bea", "_ _"]
}

test "a pinned guest's housemate can still change chairs, or be moved or seated alone" {
  set_time_limit(120s)
  tab = open_with(sketch(["Ada! Abe _", "Bo Bea _"]))
  tab.drag(chair_of("Abe"), "Empty, Oak chair 3")
  expect rows_shown(tab) == ["Ada _ Abe", "Bo Bea _"]
  tab.click("One guest")
  tab.drag(chair_of("Abe"), chair_of("Bo"))
  expect rows_shown(tab) == ["Ada _ Bo", "Abe Bea _"]
  tab.drag(chair_of("Abe"), css("#waiting"))
  tab.click("Households")
  tab.drag("Seat Abe", chair_of("Bea"))
  expect rows_shown(tab) == ["Ada _ Bo", "_ Abe _"] and unseated_shown(tab) == ["Bea"]
}

test "a pin from another tab holds a household that has been picked up" {
  tab = open_with(sketch(["Ada Abe", "_ _"]))
  other = test_tabs.open_tab("/")
  tab.click(chair_of("Abe"))
  tab.click("Move the household")
  other.click(chair_of("Ada"))
  other.click("Pin to this chair")
  tab.click("Table Elm")
  expect rows_shown(tab) == ["Ada Abe", "_ _"]
}

test "a drag that's dropped on the floor, or stopped by Escape, changes nothing" {
  tab = open_with(sketch(["Ada _", "_ _"]))
  tab.drag(chair_of("Ada"), css(".toolbar .muted"))
  tab.hover(chair_of("Ada"))
  tab.pointer_down()
  tab.point_at(css(".plan"), 260.0, 0.0)
  expect tab.texts(css(".ghost-names")) == ["Ada"] and tab.count(css(".landing")) == 1
  tab.press("escape")
  tab.pointer_up()
  expect rows_shown(tab) == ["Ada _", "_ _"] and not tab.is_visible(css(".ghost-names"))
  expect not tab.is_visible(css("dialog"))
}

test "a finger rests on a guest to lift them, and an interrupted touch puts them back" {
  tab = open_with(sketch(["Ada _", "_ _"]))
  room = css(".plan")
  for is_interrupted in [true, false] {
    tab.finger_down(room, 0.0, -78.0)
    test_tabs.wait(1s)
    tab.finger_move(room, 260.0, 78.0)
    if is_interrupted { tab.cancel_touch() } else { tab.finger_up() }
    expect rows_shown(tab) == if is_interrupted { ["Ada _", "_ _"] } else { ["_ _", "_ Ada"] }
  }
}

test "clicks and keys do what a drag does, and each table says how it would suit" {
  tab = open_with(
    with_feud(sketch(["Bo1 Cy1 _", "Di", "_ _", "Eve _", "_"], unseated: "Ada1"), "Ada", "Eve")
  )
  tab.click("Seat Ada")
  expect tab.texts(css(".table .free"))
    == ["knows 2", "no room", "feud nearby", "feud nearby", "feud nearby"]
  tab.click("Table Elm")
  expect toasts_shown(tab).contains("Elm is full.") and tab.is_visible(css(".prompt"))
  tab.press_in(chair_of("Cy"), "enter")
  expect rows_shown(tab)[0] == "Bo Ada _" and unseated_shown(tab) == ["Cy"]
  expect toasts_shown(tab).contains("Cy gave up that chair, and is now unseated.")
  tab.click("Seat Cy")
  tab.press("escape")
  expect not tab.is_visible(css(".prompt"))
}

test "Seat all says who is left over" {
  tab = open_with(sketch(["_ _ _"], unseated: "Ada Abe Bo Bea"))
  tab.click("Seat all")
  expect rows_shown(tab) == ["Ada Abe _"] and unseated_shown(tab) == ["Bo", "Bea"]
  expect toasts_shown(tab).starts_with("Seated 2 of 4.")
}

test "a guest's menu moves, pins and unseats them" {
  tab = open_with(sketch(["Ada Abe", "_ _ _"]))
  tab.click(chair_of("Ada"))
  tab.click("Move the household")
  tab.click("Table Elm")
  tab.click(chair_of("Abe"))
  tab.click("Move only Abe")
  tab.click("Empty, Elm chair 3")
  expect rows_shown(tab) == ["_ _", "Ada _ Abe"]

  tab.click(chair_of("Ada"))
  tab.click("Pin to this chair")
  tab.click(chair_of("Ada"))
  expect tab.count(css(".pin")) == 1 and not tab.is_visible("Unseat")
  tab.click("Unpin")
  tab.click(chair_of("Ada"))
  tab.click("Unseat")
  expect unseated_shown(tab) == ["Ada"]
}

test "a guest who is held in one tab and pinned in another is let go" {
  tab = open_with(sketch(["Ada _"]))
  other = test_tabs.open_tab("/")
  tab.click(chair_of("Ada"))
  tab.click("Move Ada")
  expect tab.is_visible(css(".prompt"))
  other.click(chair_of("Ada"))
  other.click("Pin to this chair")
  expect not tab.is_visible(css(".prompt"))
  tab.click("Empty, Oak chair 2")
  expect rows_shown(tab) == ["Ada _"]
}

test "a drop lands on the chair under the pointer when the plan is zoomed in" {
  tab = open_with(sketch(["_ _ _ _"], unseated: "Ada"))
  tab.click("Zoom in")
  test_tabs.wait(1s)
  tab.drag("Seat Ada", "Empty, Oak chair 2")
  expect rows_shown(tab) == ["_ Ada _ _"]
}

test "a drag that ends where it began isn't taken for a click" {
  tab = open_with(sketch(["Ada _"]))
  tab.point_at(css(".plan"), 0.0, -78.0)
  tab.pointer_down()
  tab.point_at(css(".plan"), 100.0, 0.0)
  tab.point_at(css(".plan"), 0.0, -78.0)
  tab.pointer_up()
  expect not tab.is_visible("Unseat") and tab.is_disabled("Undo")
}

test "Shift drags one guest out of a household" {
  tab = open_with(sketch(["Ada Abe", "_ _"]))
  tab.key_down("shift")
  tab.drag(chair_of("Abe"), "Table Elm")
  tab.key_up("shift")
  expect rows_shown(tab) == ["Ada _", "Abe _"]
}

test "the keyboard shows where a party would land" {
  tab = open_with(sketch(["Bo _ _ _"], unseated: "Ada Abe"))
  tab.press_in("Seat Ada & Abe", "enter")
  tab.focus("Table Oak")
  expect tab.count(css(".landing")) == 2
}

test "every table and chair shows the same to the focus as to the pointer" {
  set_time_limit(120s)
  tab = open_with(sketch(["Bo _ _ Cy!", "_ Di"], unseated: "Ada Abe"))
  tab.press_in(each("Seat Ada & Abe", "Seat only Ada"), "enter")
  places = [
    "Table Oak", "Bo, Oak chair 1", "Empty, Oak chair 2", "Empty, Oak chair 3", "Cy, Oak chair 4",
    "Table Elm", "Empty, Elm chair 1", "Di, Elm chair 2",
  ]

  focused = places.map(place => {
    tab.focus(place)
    highlighted(tab, places)
  })

  tab.focus("Cancel")
  expect highlighted(tab, places) == []
  expect focused == places.map(place => {
    tab.hover(place)
    highlighted(tab, places)
  })
}

fn highlighted(tab: test_tabs.BrowserTab, places: [Str]) -> List<Text> {
  places
    .filter(place => tab.count(css(":is(.landing, .aimed)[aria-label='{place}']")) > 0)
    .map(place => Text(place))
}
