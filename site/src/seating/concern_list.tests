import json
import test_tabs { BrowserTab, css, open_tab }
import ../helpers {
  back_up, chair_of, from_guest_menu, open_backup, open_with, rows_shown, save_text, wave_away,
}
import ../rules/sketch { id_of, sketch, table_named, with_last_names }
import ../rules/wedding { Wedding }

with test_tabs

const ali_alone = "Ali has none of their adults at Elm"

fn is_flagged(tab: BrowserTab, ending: Str) -> Bool {
  tab.texts(css(".headline")).any(headline => headline.ends_with(ending))
}

fn with_grandparents() -> Wedding {
  sketch(["Ada Abe", "Ali- Gus1 Gwen Bo Bea", "Cy1 Di Dot _ _"])
}

fn leave_ali_at_elm() -> BrowserTab {
  tab = open_with(with_grandparents())
  wave_away(tab, ali_alone)
  wave_away(tab, "are at different tables")
  tab.reload()
  tab
}

test "no repair takes away the adults whom a child was left with" {
  tab = leave_ali_at_elm()
  expect tab.texts(css(".headline")) == ["Cy knows nobody at Ash"]
  expect tab.texts(css(".step")) == ["Add a chair at Elm.", "Move Cy from Ash to Elm."]
  tab.click(css(".offer"))
  expect tab.count(css(".headline")) == 0
}

test "a child is flagged again once those adults go, until that's undone or waved away" {
  set_time_limit(120s)
  tab = leave_ali_at_elm()
  tab.drag(chair_of("Gus"), "Table Ash")
  expect is_flagged(tab, ali_alone) and tab.is_visible("Show 1 that you said was fine")
  tab.click("Undo")
  expect not is_flagged(tab, ali_alone)
  tab.drag(chair_of("Gus"), "Table Ash")
  tab.drag(chair_of("Gus"), "Table Elm")
  tab.reload()
  expect rows_shown(tab)[2] == "Cy Di Dot _ _" and is_flagged(tab, ali_alone)
  wave_away(tab, ali_alone)
  expect not is_flagged(tab, ali_alone)
  from_guest_menu(tab, "Bo", "Can't come")
  expect is_flagged(tab, ali_alone)
}

test "a backup remembers whom a child was left with" {
  set_time_limit(120s)
  tab = open_with(sketch(["Ada", "Ali- Gus _"], unseated: "Cy"))
  wave_away(tab, ali_alone)
  tab.click("Seat Cy")
  tab.click("Table Elm")
  other = open_tab("/", browser: "phone")
  open_backup(other, back_up(tab))
  from_guest_menu(other, "Cy", "Unseat")
  expect not is_flagged(other, ali_alone)
  from_guest_menu(other, "Gus", "Unseat")
  expect is_flagged(other, ali_alone)
}

test "in an older save or backup, what's waved away counts from the plan as it's loaded" {
  set_time_limit(120s)
  wedding = with_grandparents()
  (ali, elm) = (Int(id_of(wedding, "Ali")), Int(table_named(wedding, "Elm")))
  dismissed = "[\{\"child_alone\": [{ali}, {elm}]}, \{\"split\": 65}]"
  older = "\{\"wedding\": \{\"plan\": {json.encode(wedding.plan)}, \"dismissed\": {dismissed}}}"
  tab = open_tab("/")
  if each(true, false) { open_backup(tab, older) } else { save_text(tab, older) }
  expect tab.texts(css(".headline")) == ["Cy knows nobody at Ash"]
  expect tab.texts(css(".step")) == ["Add a chair at Elm.", "Move Cy from Ash to Elm."]
  from_guest_menu(tab, "Bo", "Can't come")
  expect is_flagged(tab, ali_alone) and not is_flagged(tab, "are at different tables")
}

test "a divided household is flagged again once it's divided further" {
  set_time_limit(120s)
  tab = open_with(sketch(["Ada Abe _", "Al Amy _", "_ _"]))
  wave_away(tab, "are at different tables")
  from_guest_menu(tab, "Al", "Move only Al")
  tab.click("Empty, Elm chair 3")
  expect rows_shown(tab)[1] == "_ Amy Al" and not is_flagged(tab, "are at different tables")
  from_guest_menu(tab, "Al", "Move only Al")
  tab.click(each("Table Oak", "Table Ash"))
  expect is_flagged(tab, "are at different tables")
}

test "showing the flags that were waved away can be undone, with whom the child was left with" {
  set_time_limit(120s)
  wedding = sketch(["Ada Abe", "Ali- Gus Gwen", "_ _"])
  tab = open_with(with_last_names(wedding, [("Ada Abe Ali", "Lee"), ("Gus Gwen", "Hale")]))
  flags: List<Text> = [
    "Ali Lee has none of their adults at Elm",
    "The Lee family are at different tables",
  ]
  for flag in flags { wave_away(tab, flag) }
  tab.click("Show 2 that you said were fine")
  expect tab.texts(css(".headline")) == flags
  tab.click("Undo")
  expect tab.count(css(".headline")) == 0
  tab.drag(chair_of("Gus"), "Table Ash")
  expect tab.texts(css(".headline")) == flags[..1]
}
