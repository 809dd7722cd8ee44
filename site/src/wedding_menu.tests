import test_tabs { BrowserTab, css, open_tab }
import ./helpers {
  back_up, from_wedding_menu, guests_shown, open_backup, open_with, paste, rows_shown,
  save_before_meals, save_text, start_wedding,
}
import ./rules/sketch { sketch }

with test_tabs

const not_a_backup = "That file isn't a backup from this page. Nothing has changed."

test "a new wedding replaces the sample, with the tables that were asked for" {
  tab = open_tab("/")
  tab.click("Start your own")
  tab.type("Your names", "Sam & Alex")
  tab.type("Round tables", "2")
  tab.type("Chairs at each", "3")
  tab.click("Start")
  expect tab.texts(css(".stats dd")) == ["0", "0", "6", "0", "0"]
  tab.reload()
  expect tab.texts(css("h1")) == ["Sam & Alex"] and not tab.is_visible("Start your own")
  expect rows_shown(tab) == ["_ _ _", "_ _ _"]

  from_wedding_menu(tab, "Change your names")
  tab.type("Your names", " ")
  tab.press("enter")
  expect tab.texts(css("h1")) == ["Our wedding"]
}

test "a backup brings everything back, and any other file changes nothing" {
  tab = open_with(sketch(["Ada Abe _"]))
  from_wedding_menu(tab, "Start a new wedding")
  tab.click("Download a backup first")
  tab.click("Start")
  tab.click("Seating")
  tab.add_file("backup.json", "application/json", tab.downloads()[0].body)
  tab.add_file("other.json", "application/json", "\{}".bytes)

  from_wedding_menu(tab, "Open a backup")
  tab.drop_files(css(".drop-zone"), ["other.json"])
  expect tab.is_visible(not_a_backup)
  expect tab.count(css(".table")) == 6
  tab.drop_files(css(".drop-zone"), ["backup.json"])
  expect rows_shown(tab) == ["Ada Abe _"] and tab.is_disabled("Undo")
}

test "another planner's export is refused, and Undo still works" {
  tab = open_tab("/")
  start_wedding(tab)
  paste(tab, "Ann Lee")
  open_backup(
    tab,
    each(
      `{"wedding": {"date": "2027-06-01", "venue": "Barn"}, "guests": [{"name": "Ann"}]}`,
      `{"wedding": {}}`,
      `{"wedding": {"couple": "Sam & Alex", "venue": "Barn"}}`,
    ),
  )
  expect tab.is_visible(not_a_backup)
  tab.click("Cancel")
  expect guests_shown(tab) == ["Ann Lee"]
  tab.click("Undo")
  expect guests_shown(tab) == []
}

test "a backup of an empty wedding opens, and so does one from before there were meals" {
  tab = open_tab("/")
  start_wedding(tab, tables: 0)
  empty = back_up(tab)
  open_backup(tab, save_before_meals)
  expect rows_shown(tab) == ["Ada Bo"]
  open_backup(tab, empty)
  expect tab.is_visible("The room is empty") and guests_shown(tab) == []
}

test "the page says so when what was saved can't be read" {
  tab = open_tab("/")
  save_text(tab, "not a wedding")
  tab.reload()
  expect tab.has_text(css(".sample"), "Your saved wedding couldn't be read")
}

test "work that was done on the sample isn't replaced without a warning" {
  tab = open_tab("/")
  tab.click("Start your own")
  expect not tab.is_visible("Download a backup first")
  tab.click("Cancel")
  paste(tab, "Ann Lee")
  for label in ["Undo", "Seating", "Start your own"] { tab.click(label) }
  expect not tab.is_visible("Download a backup first")
  tab.click("Cancel")
  tab.click("Seat all")
  tab.click("Start your own")
  expect tab.is_visible("Download a backup first")
  tab.click("Cancel")
  from_wedding_menu(tab, "Change your names")
  tab.type("Your names", "Sam & Alex")
  tab.press("enter")
  expect not tab.is_visible("Start your own")
}
