import test_tabs { BrowserTab, css }
import ../helpers { open_with, pick }
import ../rules/sketch { sketch }

with test_tabs

test "a circle makes friends of strangers, until it's removed" {
  tab = open_with(sketch(["Ada Bo Cy"]))
  tab.click("Friends & feuds")
  tab.click("Add a circle")
  tab.type("Name", "Choir")
  expect tab.is_disabled("Save")
  for name in ["Ada", "Bo"] { pick(tab, "members", name) }
  tab.click("Save")
  expect tab.texts(css(".circle")) == ["Choir 2 Ada, Bo"]
    and tab.is_visible("In no circle yet: Cy.")
  tab.click("Seating")
  expect tab.texts(css(".headline")) == ["Cy knows nobody at Oak"]

  tab.click("Friends & feuds")
  tab.click("Change Choir")
  tab.type("Name", "Band")
  tab.click("Save")
  expect tab.texts(css(".circle")) == ["Band 2 Ada, Bo"]
  tab.click("Change Band")
  tab.click("Remove")
  expect tab.is_visible("In no circle yet: Ada, Bo, Cy.")
}

test "a feud needs two different sides, and then says how near they are" {
  tab = open_with(sketch(["Ada Bo", "Cy", "Di"]))
  tab.click("Friends & feuds")
  pick(tab, "ones", "Ada")
  tab.click("Keep them apart")
  expect tab.is_visible("Choose a guest for each side.")
  pick(tab, "others", "Ada")
  tab.click("Keep them apart")
  expect tab.is_visible("Ada can't be on both sides.")
  tab.press_in(css("#others"), "backspace")
  for name in ["Bo", "Cy", "Di"] { pick(tab, "others", name) }
  tab.type("A note to yourselves", "The will")
  tab.click("Keep them apart")
  expect tab.texts(css(".feud .badge")) == ["Same table", "Adjoining", "Well apart"]
  tab.click("Stop keeping Ada and Cy apart")
  expect tab.texts(css(".feud > div")) == ["Ada and Bo The will", "Ada and Di The will"]
}

test "a feud keeps its note when it's entered again along with another" {
  tab = open_with(sketch(["Ada Bo Cy"]))
  tab.click("Friends & feuds")
  pick(tab, "ones", "Ada")
  pick(tab, "others", "Bo")
  tab.type("A note to yourselves", "The will")
  tab.click("Keep them apart")
  pick(tab, "ones", "Ada")
  for name in ["Bo", "Cy"] { pick(tab, "others", name) }
  tab.click("Keep them apart")
  expect tab.texts(css(".feud > div")) == ["Ada and Bo The will", "Ada and Cy"]
}

test "a circle that another tab has renamed isn't brought back by an open form" {
  tab = open_with(sketch(["Ada1 Bo1"]))
  other = test_tabs.open_tab("/")
  for it in [tab, other] {
    it.click("Friends & feuds")
    it.click("Change Circle 1")
  }

  other.type("Name", "Band")
  other.click("Save")
  tab.click("Save")
  expect tab.texts(css(".circle")) == ["Band 2 Ada, Bo"]
  expect helpers.toasts_shown(tab).contains("The plan has changed")
}

test "a guest can be taken out of a circle" {
  tab = open_with(sketch(["Ada1 Bo1"]))
  tab.click("Friends & feuds")
  tab.click("Change Circle 1")
  tab.press_in(css("#members"), "backspace")
  tab.click("Save")
  expect tab.texts(css(".circle")) == ["Circle 1 1 Ada"]
}
