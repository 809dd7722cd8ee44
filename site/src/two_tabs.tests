// What's begun in one tab, and finished after another tab has changed the wedding.
import test_tabs { BrowserTab, css, open_tab }
import ./helpers {
  add_dish, back_up, chair_of, guests_shown, open_backup, paste, start_wedding, toasts_shown,
}

with test_tabs

const refusal = "The plan has changed, so that can't be done any more."

fn new_wedding(guests: Str) -> BrowserTab {
  tab = open_tab("/")
  start_wedding(tab)
  paste(tab, guests)
  tab
}

fn pick(tab: BrowserTab, field: Str, name: Str) {
  tab.type(css("#{field}"), name)
  tab.press("enter")
}

fn begin_note(tab: BrowserTab, guest: Str) {
  tab.click("Guests")
  tab.click(guest)
  tab.type(css("textarea"), "Nut allergy")
}

test "a note for a guest whom Undo took away isn't given to the next one" {
  set_time_limit(120s)
  (first, second) = (new_wedding("Cy Fox"), open_tab("/"))
  begin_note(second, "Cy Fox")
  first.click("Undo")
  paste(first, "Ann Lee")
  second.click("Save")
  expect guests_shown(first) == ["Ann Lee"] and not first.has_text(css("tbody"), "Nut allergy")
  expect toasts_shown(second).starts_with(refusal)
}

test "Remove in the form of a dish that Undo took away leaves the next one" {
  set_time_limit(120s)
  (first, second) = (new_wedding("Cy Fox"), open_tab("/"))
  add_dish(first, "Beef")
  second.click("Guests")
  second.click("Change Beef")
  first.click("Undo")
  add_dish(first, "Fish")
  second.click("Remove")
  expect first.texts(css(".menu .dish")) == ["Fish"]
  expect toasts_shown(second).starts_with(refusal) and not toasts_shown(second).contains("lost")
}

test "what was begun in one wedding leaves another's backup as it was" {
  set_time_limit(120s)
  first = new_wedding("Ann Lee\nBo Ray")
  backup = back_up(first)
  start_wedding(first)
  paste(first, "Cy Fox\nDi Orr")
  second = open_tab("/")
  (begun, button) =
    each(("guest", "Save"), ("guest", "Remove"), ("feud", "Keep them apart"), ("table", "Save"))
  if begun == "guest" {
    begin_note(second, "Cy Fox")
  } else if begun == "feud" {
    second.click("Friends & feuds")
    pick(second, "ones", "Cy")
    pick(second, "others", "Di")
  } else {
    second.press_in("Table Table 1", "enter")
    second.type("Name", "Oak")
  }

  open_backup(first, backup)
  second.click(button)
  expect back_up(first) == backup
}

test "a partner for a guest who was removed doesn't join the next household" {
  set_time_limit(120s)
  (first, second) = (new_wedding("Cy Fox"), open_tab("/"))
  for target in ["Seat all", chair_of("Cy"), "Add a partner"] { second.click(target) }
  second.type("First name", "Pat")
  first.click("Cy Fox")
  first.click("Remove")
  paste(first, "Di Orr")
  second.click("Save")
  expect guests_shown(first) == ["Di Orr"] and toasts_shown(second).contains(refusal)
}
