import test_tabs { BrowserTab, css }
import ../helpers { open_with, unseated_shown }
import ../rules/sketch { cancel, sketch }
import ../rules/wedding { Wedding }

with test_tabs

// The columns are numbered from 1, as Name, Household, Circles, Age and Table.
fn column(tab: BrowserTab, number: Int) -> Text {
  tab.texts(css("tbody tr:has(.link) > :nth-child({number})")).join("; ")
}

test "the list says where everyone is, and its totals leave babies out of the chairs" {
  var wedding = sketch(["Ada1 Bo12 _", "Cy _"], unseated: "Ari~ Di-")
  cancel(edit wedding, "Cy")
  tab = open_with(wedding)
  tab.click("Guests")
  expect column(tab, 1) == "Ada; Bo; Cy; Ari; Di"
  expect column(tab, 2) == "Ada & Ari; Bo; Cy; Ada & Ari; Di"
  expect column(tab, 5) == "Oak; Oak; ; Oak; Unseated"
  expect tab.texts(css(".stats dd")) == ["4", "3", "5", "0", "1"]
  tab.type("Reply from Di", "No reply yet")
  expect tab.texts(css(".stats dd")) == ["3", "2", "5", "1", "1"]
}

test "a pasted list is previewed, kept if the dialog is closed, and added once" {
  tab = open_with(Wedding {})
  tab.click("Guests")
  tab.click("Paste a list")
  expect tab.is_disabled("Add 0 guests")
  tab.type(css("textarea"), "Ada & Ben Li, Dot (baby) #Choir\nCy")
  tab.press("escape")
  tab.click("Paste a list")
  expect tab.texts(css("dialog li")) == ["Ada Li, Ben Li, Dot Li (baby) Choir", "Cy"]
  tab.click("Add 4 guests")
  expect column(tab, 2) == "The Li family; The Li family; The Li family; Cy"
  tab.click("Paste a list")
  expect tab.value(css("textarea")) == ""
}

test "a household is entered a guest at a time, and a guest can be removed" {
  tab = open_with(Wedding {})
  tab.click("Guests")
  tab.click("Add a guest")
  tab.type("First name", "Ada")
  tab.type("Last name", "Li")
  tab.type(css("#guest-circles"), "Choir")
  tab.click("Save, and add a housemate")
  expect tab.is_focused("First name")
  tab.type("First name", "Ben")
  tab.click("Save")
  expect column(tab, 2) == "Ada & Ben Li; Ada & Ben Li" and column(tab, 3) == "Choir; Choir"
  tab.click("Ada Li")
  tab.click("Remove")
  tab.click("Seating")
  expect unseated_shown(tab) == ["Ben"]
}

test "a cancellation in the list leads to its repairs" {
  tab = open_with(sketch(["Ada Ali- Bo Bea", "Cy"]))
  tab.click("Guests")
  tab.type("Reply from Ada", "Can't come")
  tab.click("See repairs")
  expect tab.texts(css(".open .headline")) == ["Ali has none of their adults at Oak"]
}
