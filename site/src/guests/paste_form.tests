import test_tabs { BrowserTab, css }
import ../helpers { open_with }
import ../rules/wedding { Wedding }

with test_tabs

fn paste_into_new_wedding(text: Str) -> BrowserTab {
  tab = open_with(Wedding {})
  tab.click("Guests")
  tab.click("Paste a list")
  tab.paste(css("textarea"), text)
  tab
}

test "a child and a baby are counted as such" {
  tab = paste_into_new_wedding("Ada Okafor, Cleo(child), Dot(Baby)")
  tab.click("Add 3 guests")
  expect tab.texts(css(".stats dd"))[..2] == ["3", "2"]
}

test "nobody is added until every unreadable line is mended or removed" {
  typed = "Iris Novak\n\nAda & Ben Okafor, Eli (age 4)\nTom Hill +2"
  tab = paste_into_new_wedding(typed)
  expect tab.is_disabled(css("dialog .primary"))
}
