import test_tabs { BrowserTab, css, open_tab, role }
import ../helpers {
  add_dish, back_up, change_detail, open_backup, open_with, save_unheard, toasts_shown,
}
import ../rules/sketch { change, dinner, dish_named }

with test_tabs

fn open_guests() -> BrowserTab {
  tab = open_with(dinner())
  tab.click("Guests")
  tab
}

fn offered_to(tab: BrowserTab, name: Str) -> List<Text> {
  tab.texts(css("select[aria-label='Dish for {name}'] option"))
}

fn offered_in_form(tab: BrowserTab) -> List<Text> { tab.texts(css("#guest-dish option")) }

// The guest's dish and note, as the list shows them.
fn meal_of(tab: BrowserTab, name: Str) -> Text {
  row = "tr:has([aria-label='Reply from {name}'])"
  dish = tab.texts(css("{row} .dish option:checked")).join("")
  "{dish}; {tab.texts(css("{row} > :nth-child(8)")).join("")}"
}

test "an adult isn't offered a children's dish, and a baby isn't offered any" {
  tab = open_guests()
  expect offered_to(tab, "Ali Lee") == ["Not chosen", "Beef", "Risotto", "Pasta"]
  expect offered_to(tab, "Bea Ray") == ["Not chosen", "Beef", "Risotto"]
  expect offered_to(tab, "Amy Lee") == [] and meal_of(tab, "Amy Lee") == "; No egg"

  tab.click("Bea Ray")
  expect offered_in_form(tab) == ["Not chosen", "Beef", "Risotto"]
  tab.click("Cancel")
  tab.click("Amy Lee")
  expect offered_in_form(tab) == [] and tab.value(css("textarea")) == "No egg"
}

test "a dish and a note are set in the list or the form, and last through Undo and a backup" {
  set_time_limit(120s)
  tab = open_guests()
  tab.type("Dish for Ada Lee", "Not chosen")
  change_detail(tab, "Bea Ray", "Dish", "Risotto")
  change_detail(tab, "Bea Ray", "Dietary note", " No milk ")
  tab.type("Reply from Bea Ray", "Can't come")
  backup = back_up(tab)
  for _ in 0..4 { tab.click("Undo") }
  expect ["Ada Lee", "Bea Ray"].map(it => meal_of(tab, it)) == ["Beef; No nuts", "Not chosen; "]

  open_backup(tab, backup)
  tab.click("Guests")
  expect ["Ada Lee", "Bea Ray"].map(it => meal_of(tab, it))
    == ["Not chosen; No nuts", "Risotto; No milk"]
}

test "the list is filtered by dish, and a baby isn't among those who haven't chosen" {
  tab = open_guests()
  tab.click("Filter by Dish")
  tab.click(css("label:has([type=checkbox])", showing: "Not chosen"))
  expect tab.texts(css("tbody .link")) == ["Bea Ray"]
  tab.click(css("label:has([type=checkbox])", showing: "Risotto"))
  expect tab.texts(css("tbody .link")) == ["Abe Lee", "Bea Ray", "Cy Fox"]
}

test "a dish can be filtered by, whatever it's called" {
  (name, found) = each(("Fish, chips; 1:2 | \\ more", "Bo Ray"), ("Not chosen", "Bo Ray, Bea Ray"))
  tab = open_guests()
  add_dish(tab, name)
  tab.type(
    "Dish for Bo Ray",
    tab.attribute(css("[aria-label='Dish for Bo Ray'] :last-child"), "value") else "",
  )
  tab.click("Filter by Dish")
  tab.click(css("label:has([type=checkbox])", showing: name))
  expect tab.texts(css("tbody .link")).join(", ") == found
}

test "an age that rules out a dish clears it, and says so" {
  (age, why) =
    each(("Adult", "Pasta is for children only"), ("Baby on a lap", "babies don't have one"))
  tab = open_guests()
  change_detail(tab, "Ali Lee", "Age", age)
  expect toasts_shown(tab).contains("Ali's dish was cleared, since {why}.")
  change_detail(tab, "Ali Lee", "Age", "Child")
  expect meal_of(tab, "Ali Lee") == "Not chosen; "
}

test "an age that's changed back before it's saved costs no dish" {
  tab = open_guests()
  tab.click("Ali Lee")
  tab.type(role(:field, "Age"), "Adult")
  expect tab.is_visible("Saving will clear their dish, since Pasta is for children only.")
  tab.type(role(:field, "Age"), "Child")
  tab.click("Save")
  expect meal_of(tab, "Ali Lee") == "Pasta; " and toasts_shown(tab) == ""
}

test "a housemate isn't given the last guest's dish or note" {
  tab = open_guests()
  tab.click("Add a guest")
  tab.type("First name", "Flo")
  tab.type(role(:field, "Dish"), "Beef")
  tab.type(css("textarea"), "No nuts")
  tab.click("Save, and add a housemate")
  tab.type("First name", "Gus")
  tab.click("Save")
  tab.type("Search", "Flo")
  expect ["Flo", "Gus"].map(it => meal_of(tab, it)) == ["Beef; No nuts", "Not chosen; "]
}

test "a form keeps the dish or the note that another tab changed while it was open" {
  set_time_limit(120s)
  tab = open_guests()
  other = open_tab("/")
  tab.click("Bo Ray")
  change_detail(other, "Bo Ray", "Dish", "Risotto")
  tab.type(css("textarea"), "No milk")
  tab.click("Save")
  expect meal_of(tab, "Bo Ray") == "Risotto; No milk"

  tab.click("Bo Ray")
  change_detail(other, "Bo Ray", "Dietary note", "No egg")
  tab.type(role(:field, "Dish"), "Beef")
  tab.click("Save")
  expect meal_of(tab, "Bo Ray") == "Beef; No egg"
}

test "a dish that another tab has just ruled out isn't saved, and the page says so" {
  var wedding = dinner()
  tab = open_guests()
  wedding.plan.remove_dish(dish_named(wedding, "Risotto"))
  save_unheard(tab, wedding)
  tab.type("Dish for Bo Ray", "Risotto")
  expect toasts_shown(tab).starts_with("The plan has changed")
  expect meal_of(tab, "Bo Ray") == "Beef; "

  tab.click("Bea Ray")
  tab.type(role(:field, "Dish"), "Beef")
  change(edit wedding, "Bea", it => it.age = :baby)
  save_unheard(tab, wedding)
  tab.click("Save")
  expect toasts_shown(tab).contains("Bea's dish was cleared, since babies don't have one.")
}

test "the sample has dishes and notes" {
  tab = open_tab("/")
  tab.click("Guests")
  expect tab.texts(css(".menu .dish"))
    == ["Roast beef", "Salmon", "Risotto", "Meatballs (children only)"]
  expect meal_of(tab, "Astrid Lindqvist") == "Salmon; Soft food, please"
}
