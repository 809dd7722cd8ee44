import test_tabs { BrowserTab, css, open_tab }
import ../helpers {
  add_dish, back_up, chair_of, change_detail, hand_over, move, names_on_cards, on_paper,
  open_backup, open_with, pick, preview, print_out, rename_dish, save_before_meals, save_text,
}
import ../rules/guests { Guest }
import ../rules/sketch { change, dinner, id_of, sketch, table_named }
import ../rules/tables { Table }
import ../rules/wedding { Feud, Wedding }

with test_tabs

test "the list is alphabetical, and has babies and the unseated" {
  tab = open_with(sketch(["Cy Bo", "Ada"], unseated: "Di Ari~"))
  tab.click("Print")
  expect tab.texts(css(".entry"))
    == ["Ada Elm", "Ari (on a lap) Elm", "Bo Oak", "Cy Oak", "Di unseated"]
  expect tab.texts(css(".initial")) == ["A", "B", "C", "D"]
  expect tab.texts(css(".choice small")) == [
    "5 guests, from A to Z",
    "3 cards not yet printed",
    "3 cards, to cut and fold",
    "Dishes and dietary notes, table by table",
    "Nothing handed over yet",
    "3 things to look at",
  ]
  expect tab.is_visible("1 guest is still unseated.")
}

test "beside a long name, a table's name stays on one line of the list" {
  set_time_limit(120s)
  var wedding = sketch(["Maria", "Ann"], unseated: "Ana~")
  for (name, first_name, last_name) in [
    ("Maria", "María Guadalupe", "Rodríguez Hernández de la Cruz"),
    ("Ann", "Ann", "Montgomery-Fitzgerald"),
    ("Ana", "Anastasia", "Montgomery-Fitzgerald"),
  ] {
    change(edit wedding, name, it => it = Guest { ..it, first_name: "{first_name}", last_name })
  }

  for (was, name) in [("Oak", "12"), ("Elm", "Juniper")] {
    id = table_named(wedding, was)
    wedding.plan.change_table(id, Table { ..wedding.plan.tables[id], name: "{name}" })
  }

  // These are the widths of A4 and Letter, less their margins.
  tab = open_with(wedding)
  tab.resize(each(688, 710), 1000)
  tab.set_printing(true)
  expect tab.texts(css(".entry")) == [
    "Montgomery-Fitzgerald, Anastasia (on a lap) Juniper",
    "Montgomery-Fitzgerald, Ann Juniper",
    "Rodríguez Hernández de la Cruz, María Guadalupe 12",
  ]

  expect tab.bounding_boxes(css(".entry i")).map(it => it.height < 25.0) == [true, true, true]
  expect not tab.overflows_horizontally(css("html, .entry, .entry > *"))
}

test "only the cards that changed are printed again, and the old ones are listed" {
  set_time_limit(120s)
  tab = open_with(sketch(["Ada Bo Cy _", "_"]))
  print_out(tab, "Changed place cards")
  tab.click("No")
  expect names_on_cards(tab) == ["Ada", "Bo", "Cy"]
  tab.click("Print this")
  tab.click("Yes, mark as printed")
  expect tab.is_visible("Every place card is up to date.") and tab.is_disabled("Print this")

  tab.reload()
  move(tab, "Ada", "Empty, Oak chair 4")
  move(tab, "Bo", "Table Elm")
  print_out(tab, "Changed place cards")
  expect names_on_cards(tab) == ["Bo"] and tab.has_text(css(".front .at"), "Elm")
  tab.click("Yes, mark as printed")
  expect tab.texts(css(".outdated li")) == ["Bo, Oak"]
  tab.click("I've thrown them away")
  expect not tab.is_visible(css(".outdated"))

  // Undo takes back the move, but it can't unprint a card.
  tab.click("Undo")
  expect names_on_cards(tab) == ["Bo"] and tab.texts(css(".outdated li")) == ["Bo, Elm"]
  tab.click("All place cards")
  expect names_on_cards(tab) == ["Bo", "Cy", "Ada"]
}

test "a card that changes between printing and saying so is still to be printed" {
  tab = open_with(sketch(["Ada Bo", "_"]))
  print_out(tab, "Changed place cards")
  move(tab, "Bo", "Table Elm")
  tab.click("Print")
  tab.click("Yes, mark as printed")
  expect names_on_cards(tab) == ["Bo"]
}

test "a new wedding isn't asked about the sample's cards" {
  tab = open_tab("/")
  print_out(tab, "Changed place cards")
  expect tab.is_visible("Did the 42 cards come out properly?")
  tab.click("Start your own")
  tab.click("Start")
  tab.click("Print")
  expect not tab.is_visible("Yes, mark as printed")
}

test "cards can still be marked as printed after a reload" {
  tab = open_with(sketch(["Ada Bo"]))
  print_out(tab, "Changed place cards")
  tab.reload()
  tab.click("Print")
  tab.click("Yes, mark as printed")
  expect tab.is_visible("0 cards not yet printed")
}

// The changed cards, and those to throw away.
fn cards_to_replace(tab: BrowserTab) -> (List<Text>, List<Text>) {
  tab.click("Print")
  (tab.texts(css(".front")), tab.texts(css(".outdated li")))
}

test "a card shows its dish, and has changed only if that would read differently" {
  set_time_limit(120s)
  tab = open_with(dinner())
  print_out(tab, "Changed place cards")
  expect tab.texts(css(".front")) == [
    "Ada Lee Oak Beef",
    "Abe Lee Oak Risotto",
    "Ali Lee Oak Pasta",
    "Bo Ray Elm Beef",
    "Bea Ray Elm",
  ]

  tab.click("Yes, mark as printed")
  change_detail(tab, "Ada Lee", "Dietary note", "No sesame")
  expect cards_to_replace(tab) == ([], [])
  change_detail(tab, "Bo Ray", "Dish", "Risotto")
  expect cards_to_replace(tab) == (["Bo Ray Elm Risotto"], ["Bo Ray, Elm, Beef"])
  tab.click("Undo")
  rename_dish(tab, "Risotto", "Barley")
  expect cards_to_replace(tab) == (["Abe Lee Oak Barley"], ["Abe Lee, Oak, Risotto"])
}

test "an older save's cards are still up to date once it has a menu" {
  tab = open_tab("/")
  save_text(tab, save_before_meals)
  tab.reload()
  add_dish(tab, "Beef")
  preview(tab, "Changed place cards")
  expect tab.is_visible("Every place card is up to date.") and cards_to_replace(tab) == ([], [])
}

// Whether Bo is at Oak, the changed cards, and those to throw away.
fn state_of_cards(tab: BrowserTab) -> (Bool, List<Text>, List<Text>) {
  is_at_oak = tab.is_visible("Bo, Oak chair 2")
  preview(tab, "Changed place cards")
  (is_at_oak, names_on_cards(tab), tab.texts(css(".outdated li")))
}

test "opening a backup doesn't bring back a card that was thrown away" {
  set_time_limit(120s)
  tab = open_with(Wedding { ..sketch(["Ada Bo", "_"]), couple: "Sam & Alex" })
  print_out(tab, "Changed place cards")
  tab.click("Yes, mark as printed")
  first = back_up(tab)
  move(tab, "Bo", "Table Elm")
  print_out(tab, "Changed place cards")
  tab.click("Yes, mark as printed")
  tab.click("I've thrown them away")
  second = back_up(tab)

  open_backup(tab, first)
  expect state_of_cards(tab) == (true, ["Bo"], ["Bo, Elm"])

  other = open_tab("/", browser: "phone")
  open_backup(other, first)
  expect state_of_cards(other) == (true, [], [])
  open_backup(other, second)
  expect other.is_visible("Bo, Elm chair 1") and state_of_cards(other) == (false, [], [])
}

test "an empty wedding has nothing to print" {
  tab = open_with(Wedding {})
  tab.click("Print")
  expect tab.is_visible("Nobody has said that they're coming yet.")
    and tab.is_disabled("Print this")
}

test "the browser's own Print gives only the sheet, whatever is on the screen" {
  set_time_limit(120s)
  tab = open_tab("/")
  expect tab.has_text(css("body"), "The summer house")
  sheet = on_paper(tab)
  expect sheet[0].starts_with("Nora & Theo") and sheet[0].ends_with("Weber, Jonas Rowan")
  expect not sheet[0].contains("summer house") and not sheet[0].contains("adjoining")

  tab.click(chair_of("Sven"))
  expect on_paper(tab) == sheet
  tab.click("Change details")
  expect on_paper(tab) == sheet
  tab.click("Cancel")
  for screen in ["Guests", "Friends & feuds", "Print"] {
    tab.click(screen)
    expect on_paper(tab) == sheet
  }

  tab.click("All place cards")
  expect on_paper(tab)[0].starts_with("Ingrid Lindqvist")
  expect tab.is_visible("Did the 42 cards come out properly?")
}

// What each choice puts on paper, while the Seating screen shows the flags and their notes.
fn printings_in(tab: BrowserTab) -> List<List<Text>> {
  Choice.all.map(choice => {
    preview(tab, choice.label)
    tab.click("Seating")
    on_paper(tab)
  })
}

fn every_printing(wedding: Wedding) -> List<List<Text>> {
  tab = open_with(wedding)

  // This gives the caterer a change.
  hand_over(tab, "Caterer's sheet")
  change_detail(tab, "Ada", "Last name", "Lee")
  printings = printings_in(tab)
  tab.close()
  printings
}

test "the paper is the same with feuds as without, whichever sheet is chosen" {
  set_time_limit(120s)
  calm = sketch(["Ada Bo1", "Cy1 Di1"], unseated: "Eve")
  var feuding = copy calm
  for other in ["Bo", "Cy", "Eve"] {
    feuding.keep_apart(Feud {
      one: id_of(calm, "Ada"),
      other: id_of(calm, other),
      note: "The will",
    })
  }

  printings = every_printing(calm)
  expect printings.all(text => text[0].contains("Ada"))
  expect every_printing(feuding) == printings
}

test "a long dietary note is whole on the caterer's printouts alone, and a feud changes none" {
  set_time_limit(120s)
  note = each("No nut oil. ".repeat(24) + "Ask Bea too.", "x".repeat(300))
  tab = open_with(dinner())
  hand_over(tab, "Caterer's sheet")
  change_detail(tab, "Bea Ray", "Dietary note", note)
  printings = printings_in(tab)
  expect note.size == 300
  for secret in [note, "No nuts"] {
    expect (printings[..3] + printings[5..]).all(
      text => text[0].contains("Bea") and not text[0].contains(secret)
    )
  }

  expect printings[3..5].all(text => text[0].contains(note))

  tab.click("Friends & feuds")
  pick(tab, "ones", "Ada")
  pick(tab, "others", "Bo")
  tab.type("A note to yourselves", "The will")
  tab.click("Keep them apart")
  expect tab.has_text(css(".screen"), "The will") and printings_in(tab) == printings
}
