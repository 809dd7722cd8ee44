import test_tabs { BrowserTab, css }
import ../helpers { names_on_cards, open_with, preview }
import ../rules/wedding { Wedding }

with test_tabs

fn paste_into_new_wedding(text: Str) -> BrowserTab {
  tab = open_with(Wedding {})
  tab.click("Guests")
  tab.click("Paste a list")
  tab.paste(css("textarea"), text)
  tab
}

fn seat_all(tab: BrowserTab) {
  tab.click("Seating")
  tab.click("Add the first table")
  tab.click(css("dialog .primary"))
  tab.click("Seat all")
}

test "a plus-one gets a chair, a line in the list and a card" {
  set_time_limit(120s)
  tab = paste_into_new_wedding("Ann Lee +1 #Work")
  tab.click("Add 2 guests")
  expect tab.texts(css(".stats dd"))[..2] == ["2", "2"]
  expect tab.texts(css("tbody tr:has(.link) > :nth-child(3)")) == ["Work", "Work"]
  tab.click("Seating")
  expect tab.count(css(".party")) == 1
  seat_all(tab)
  tab.click("Print")
  expect tab.texts(css(".initial")) == ["L"]
  expect tab.texts(css(".entry > :first-child")) == ["Lee, Ann", "Lee, Guest of Ann"]
  preview(tab, "All place cards")
  expect names_on_cards(tab).sorted() == ["Ann Lee", "Guest of Ann Lee"]
}

test "a junior is listed with his family" {
  set_time_limit(120s)
  tab = paste_into_new_wedding("Robert Hale Jr. & Mary, Tim (child)")
  tab.click("Add 3 guests")
  seat_all(tab)
  tab.click("Print")
  expect tab.texts(css(".initial")) == ["H"]
  expect tab.texts(css(".entry > :first-child")) == ["Hale, Mary", "Hale, Tim", "Hale Jr., Robert"]
  preview(tab, "All place cards")
  expect names_on_cards(tab).sorted() == ["Mary Hale", "Robert Hale Jr.", "Tim Hale"]
}

test "a child and a baby are counted as such" {
  tab = paste_into_new_wedding("Ada Okafor, Cleo(child), Dot(Baby)")
  tab.click("Add 3 guests")
  expect tab.texts(css(".stats dd"))[..2] == ["3", "2"]
}

test "nobody is added until every unreadable line is mended or removed" {
  typed = "Iris Novak\n\nAda & Ben Okafor, Eli (age 4)\nTom Hill +2"
  tab = paste_into_new_wedding(typed)
  expect tab.is_disabled(css("dialog .primary"))
  expect tab.texts(css(".unreadable li")) == [
    "Line 3: Ada & Ben Okafor, Eli (age 4) Change what's in brackets to (child) or (baby), or take it out.",
    "Line 4: Tom Hill +2 Write +1 for each guest with no name, and put & between names.",
  ]

  expect tab.texts(css("dialog ol li")) == ["Iris Novak"]
  tab.click("Cancel")
  expect tab.texts(css(".stats dd"))[0] == "0"
  tab.click("Paste a list")
  expect tab.value(css("textarea")) == typed

  tab.type(css("textarea"), typed.replace("(age 4)", "(child)"))
  expect tab.is_disabled(css("dialog .primary")) and tab.count(css(".unreadable li")) == 1
  tab.type(css("textarea"), typed.replace("(age 4)", "(child)").replace("+2", "+1"))
  expect not tab.is_visible(css(".unreadable"))
  tab.click("Add 6 guests")
  expect tab.texts(css(".stats dd"))[0] == "6"
  tab.click("Seating")
  expect tab.count(css(".party")) == 3
}

test "the preview shows which part of each name is the last name" {
  tab = paste_into_new_wedding(
    "Mary Anne\nGran +1\nRobert Hale, Jr. & Jo\nEva van der Berg #Class of 2009 (Leeds)"
  )

  expect tab.texts(css("dialog ol li")) == [
    "Mary Anne",
    "Gran, Guest of Gran",
    "Robert Hale Jr., Jo Hale",
    "Eva van der Berg Class of 2009 (Leeds)",
  ]

  expect tab.texts(css("dialog ol .last-name")) == ["Anne", "Hale Jr.", "Hale", "van der Berg"]
  expect tab.texts(css("dialog ol .badge")) == ["Class of 2009 (Leeds)"]
  tab.type(css("textarea"), "+1")
  expect tab.texts(css(".unreadable li"))
    == ["Line 1: +1 Put the plus-one after the name of whoever is bringing them."]
}

test "a couple who are typed in capitals get two chairs" {
  tab = paste_into_new_wedding("ANN AND BOB LEE\nCy And Di Fox\nSandy Anderson")
  expect tab.texts(css("dialog ol li")) == ["ANN LEE, BOB LEE", "Cy Fox, Di Fox", "Sandy Anderson"]
  tab.click("Add 5 guests")
  tab.click("Seating")
  expect tab.texts(css(".party .grip")) == ["ANN & BOB LEE", "Cy & Di Fox", "Sandy Anderson"]
}
