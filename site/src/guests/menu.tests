import test_tabs { BrowserTab, css, open_tab }
import ../helpers { add_dish, open_with, rename_dish, save_unheard, toasts_shown }
import ../rules/sketch { change, dinner, dish_named }
import ../rules/wedding { Wedding }

with test_tabs

fn menu_shown(tab: BrowserTab) -> List<Text> { tab.texts(css(".menu .dish")) }

test "dishes stay in the order added, and one can be for children only" {
  tab = open_with(Wedding {})
  add_dish(tab, " Trout ")
  tab.click("Add a dish")
  tab.type("Name of the dish", "Fish fingers")
  tab.click("For children only")
  tab.click("Save")
  add_dish(tab, "Beef")
  rename_dish(tab, "Trout", "Salmon")
  tab.reload()
  tab.click("Guests")
  expect menu_shown(tab) == ["Salmon", "Fish fingers (children only)", "Beef"]
}

test "a name that's blank or another dish's is refused, but a dish can change its own capitals" {
  tab = open_with(dinner())
  for (name, why) in [
    (" beef ", "Another dish is called Beef."),
    (" \u{a0}", "Give the dish a name."),
  ] {
    add_dish(tab, name)
    expect tab.texts(css("dialog .alert")) == [Text(why)]
    tab.click("Cancel")
  }

  rename_dish(tab, "Risotto", "BEEF")
  expect tab.is_visible("Another dish is called Beef.")
  tab.click("Cancel")
  expect tab.is_disabled("Undo")
  rename_dish(tab, "Beef", "BEEF")
  expect menu_shown(tab) == ["BEEF", "Risotto", "Pasta (children only)"]
}

test "removing a dish says how many lost it, and one Undo puts it back first" {
  tab = open_with(dinner())
  tab.click("Guests")
  tab.click("Change Beef")
  tab.click("Remove")
  expect toasts_shown(tab).starts_with("4 guests lost their dish.")
  expect menu_shown(tab) == ["Risotto", "Pasta (children only)"]
  expect tab.count(css("option:checked", text: "Beef")) == 0
  tab.click("Undo")
  expect menu_shown(tab) == ["Beef", "Risotto", "Pasta (children only)"]
  expect tab.count(css("option:checked", text: "Beef")) == 4
}

test "a dish's form doesn't take back another tab's rename, or bring back what it removed" {
  tab = open_with(dinner())
  other = open_tab("/")
  tab.click("Guests")
  tab.click("Change Beef")
  rename_dish(other, "Beef", "Lamb")
  tab.click("Save")
  expect menu_shown(tab)[0] == "Lamb"

  tab.click("Change Lamb")
  other.click("Change Lamb")
  other.click("Remove")
  tab.type("Name of the dish", "Mutton")
  tab.click("Save")
  expect toasts_shown(tab).starts_with("The plan has changed") and menu_shown(tab).size == 2
}

test "a tab that hasn't heard of another's change still refuses its name, and counts its guests" {
  var wedding = dinner()
  tab = open_with(wedding)
  wedding.plan.rename_dish(dish_named(wedding, "Risotto"), "Barley")
  save_unheard(tab, wedding)
  add_dish(tab, "barley")
  expect toasts_shown(tab).starts_with("Another dish is called Barley.")
  tab.click("Cancel")

  beef = dish_named(wedding, "Beef")
  change(edit wedding, "Bea", it => it.dish = beef)
  save_unheard(tab, wedding)
  tab.click("Change Beef")
  tab.click("Remove")
  expect toasts_shown(tab).contains("5 guests lost their dish.")
}
