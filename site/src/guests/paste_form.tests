import test_tabs { BrowserTab, css }
import ../helpers { open_with }
import ../rules/wedding { Wedding }

with test_tabs

fn paste_into_new_wedding(text: Str) -> BrowserTab {
  tab = open_with(Wedding {})
  tab.click("Guests")
  tab.click("Paste a list")
  tab.paste(css("textarea"), text)
  tab
}

test "a child and a baby are counted as such" {
  tab = paste_into_new_wedding("Ada Okafor, Cleo(child), Dot(Baby)")
  tab.click("Add 3 guests")
  expect tab.texts(css(".stats dd"))[..2] == ["3", "2"]
}

test "nobody is added until every unreadable line is mended or removed" {
  typed = "Iris Novak\n\nAda & Ben Okafor, Eli (age 4)\nTom Hill +2"
  tab = paste_into_new_wedding(typed)
  expect tab.is_disabled(css("dialog .primary"))
  expect tab.texts(css(".unreadable li")) == [
    "Line 3: Ada & Ben Okafor, Eli (age 4) Change what's in brackets to (child) or (baby), or take it out.",
    "Line 4: Tom Hill +2 Put & between names, and take out the plus sign.",
  ]

  expect tab.texts(css("dialog ol li")) == ["Iris Novak"]
  tab.click("Cancel")
  expect tab.texts(css(".stats dd"))[0] == "0"
  tab.click("Paste a list")
  expect tab.value(css("textarea")) == typed

  tab.type(css("textarea"), typed.replace("(age 4)", "(child)"))
  expect tab.is_disabled(css("dialog .primary")) and tab.count(css(".unreadable li")) == 1
  tab.type(css("textarea"), typed.replace("(age 4)", "(child)").replace(" +2", ""))
  expect not tab.is_visible(css(".unreadable"))
  tab.click("Add 5 guests")
  expect tab.texts(css(".stats dd"))[0] == "5"
}
