import test_tabs { css, open_tab }
import ./helpers { chair_of, from_guest_menu, large_wedding, open_with, print_out, rows_shown }
import ./rules/sketch { sketch }

with test_tabs

test "a first visit shows the sample wedding" {
  tab = open_tab("/")
  expect tab.texts(css("h1")) == ["Nora & Theo"]
  expect tab.texts(css(".table .name")).join(", ")
    == "Top table, Juniper, Willow, Rowan, Hazel, Maple, Linden"
  expect tab.texts(css(".table .free")).join(", ")
    == "full, 2 free, 1 free, full, 2 free, 3 free, 4 free"
  expect tab.count(css(".sitter")) == 42 and tab.count(css(".pin")) == 7
  expect tab.count(css(".baby")) == 1
}

test "the example in README.md works as shown" {
  set_time_limit(120s)
  tab = open_tab("/")
  tab.click("Start your own")
  tab.type("Round tables", "2")
  tab.type("Chairs at each", "4")
  for label in ["Start", "Paste a list"] { tab.click(label) }
  tab.paste(
    css("textarea"),
    "Ada & Ben Okafor, Cleo (child) #Choir\nIris Novak #Choir #Work\nTom Hill #Work",
  )
  for label in ["Add 5 guests", "Seating"] { tab.click(label) }
  tab.drag("Seat the Okafor family", "Table Table 1")
  for name in ["Iris Novak", "Tom Hill"] { tab.drag("Seat {name}", "Table Table 2") }
  print_out(tab, "Changed place cards")
  expect tab.is_visible("Did the 5 cards come out properly?")
  for label in ["Yes, mark as printed", "Seating"] { tab.click(label) }

  from_guest_menu(tab, "Tom", "Can't come")
  expect tab.texts(css(".open .headline")) == ["Iris Novak knows nobody at Table 2"]
  expect tab.texts(css(".offer:first-of-type .step")) == ["Move Iris from Table 2 to Table 1."]
  for target in [css(".offer:first-of-type"), "Print"] { tab.click(target) }
  expect tab.texts(css(".front")) == ["Iris Novak Table 1"]
  for label in ["Print this", "Yes, mark as printed"] { tab.click(label) }
  expect tab.texts(css(".outdated li")).sorted() == ["Iris Novak, Table 2", "Tom Hill, Table 2"]
}

test "Undo and Redo go a change at a time, by button or by key" {
  tab = open_with(sketch(["_ _"], unseated: "Ada Bo"))
  expect tab.is_disabled("Undo")
  for name in ["Ada", "Bo"] {
    tab.click("Seat {name}")
    tab.click("Table Oak")
  }

  tab.click("Undo")
  expect rows_shown(tab) == ["Ada _"]
  tab.press("ctrl+z")
  expect rows_shown(tab) == ["_ _"] and tab.is_disabled("Undo")
  tab.press("ctrl+shift+z")
  tab.click("Redo")
  expect rows_shown(tab) == ["Ada Bo"] and tab.is_disabled("Redo")
}

test "Undo takes back the last hundred changes, and no more" {
  set_time_limit(120s)
  tab = open_with(sketch(["_"]))
  for _ in 0..101 { tab.press_in("Table Oak", "left") }
  for _ in 0..100 { tab.click("Undo") }
  expect tab.is_disabled("Undo")
  expect tab.attribute(css(".furniture"), "transform") == "translate(-10 0)"
}

test "Undo doesn't erase what another tab has done" {
  tab = open_with(sketch(["_ _"], unseated: "Ada Bo"))
  other = open_tab("/")
  tab.click("Seat Ada")
  tab.click("Table Oak")
  other.click("Seat all")
  expect rows_shown(tab) == ["Ada Bo"] and tab.is_disabled("Undo")
}

test "a wedding of 252 guests is seated, and copes with a late partner" {
  set_time_limit(120s)
  tab = open_with(large_wedding(126))
  tab.click("Seat all")
  expect tab.count(css(".sitter")) == 252
  tab.click(chair_of("Cy SmithB,"))
  tab.click("Add a partner")
  tab.type("First name", "Sam")
  tab.click("Save")
  expect tab.count(css(".offer")) == 3
  tab.click(css(".offer:first-of-type"))
  expect tab.count(css(".sitter")) == 253
}

test "a search leaves only the guests who match standing out" {
  tab = open_tab("/")
  tab.type("Find a guest or a circle", "ines")
  expect tab.texts(css(".sitter:not(.faded) > text")) == ["Inês"]
  tab.type("Find a guest or a circle", "choir")
  expect tab.count(css(".sitter:not(.faded)")) == 6
    and tab.texts(css(".party .name:not(.faded)")) == ["Iris"]
}

test "a search can still be cleared when the room gets too narrow for its box" {
  tab = open_tab("/")
  tab.type("Find a guest or a circle", "ines")
  tab.resize(1024, 768)
  tab.type("Find a guest or a circle", "")
  expect tab.count(css(".faded")) == 0
}

test "at any width, the search that fades guests can be read" {
  set_time_limit(120s)
  tab = open_tab("/")
  tab.type("Find a guest or a circle", "ines")
  tab.focus("Add a table")
  for width in [320, 360, 480, 860, 861, 900, 1024, 1100] {
    tab.resize(width, 768)
    expect tab.count(css(".faded")) > 0 and tab.is_visible("Find a guest or a circle")
    expect tab.bounding_box("Find a guest or a circle").width >= 90.0
    expect not tab.overflows_horizontally(css("html, .toolbar"))
  }
}

test "every screen fits a phone" {
  tab = open_tab("/")
  tab.resize(360, 740)
  for screen in ["Guests", "Friends & feuds", "Print", "Seating"] {
    tab.click(screen)
    expect not tab.overflows_horizontally(css("html, .screen"))
  }

  tab.tap("Seat Iris Novak")
  tab.tap("Table Hazel")
  expect tab.is_visible("Iris Novak, Hazel chair 7")
}

test "random use never panics, or loses a guest" {
  set_time_limit(180s)
  tab = open_tab("/")
  for screen in ["Seating", "Guests", "Friends & feuds", "Print"] {
    tab.reload()
    tab.click(screen)
    tab.run_random_steps(30)
  }

  tab.reload()
  accounted_for = tab.count(css(".sitter")) + tab.count(css(".party .name"))
  tab.click("Guests")
  expect tab.texts(css(".stats dd"))[1] == "{accounted_for}"
}

test "a guest wears the color that the legend gives their first circle" {
  tab = open_with(sketch(["Ada21 Bo1 Cy"]))
  expect tab.texts(css(".legend .tone-2")) == ["Circle 2"]
  expect [2, 1, 0].map(tone => tab.texts(css(".sitter.tone-{tone}"))) == [["Ada"], ["Bo"], ["Cy"]]
}
