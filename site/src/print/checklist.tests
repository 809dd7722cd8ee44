import test_tabs { BrowserTab, css, open_tab }
import ../helpers {
  chair_of, change_detail, on_paper, open_with, preview, print_out, save_unheard, saved_text,
  wave_away,
}
import ../rules/sketch { first_draft, sketch }

with test_tabs

const ali_alone = "Ali Lee has none of their adults at Elm"
const lees_apart = "The Lee family are at different tables"
const cy_lonely = "Cy Fox knows nobody at Oak"
const one_unseated = "1 guest is still unseated."

const at_first: List<Text> = [
  "3 things to look at",
  "1 {ali_alone}",
  "2 {lees_apart}",
  "3 {cy_lonely}",
  one_unseated,
]

// All that the preview has below its heading. The choice has to show the same opening words.
fn checklist_shown(tab: BrowserTab) -> List<Text> {
  preview(tab, "Checklist")
  shown = tab.texts(css(".checklist p, .nothing"))
  expect tab.texts(css(".choice:last-child small")) == [shown[0]]
  shown
}

test "the checklist numbers the flags under the couple's names, on the screen and on paper" {
  set_time_limit(120s)
  tab = open_with(first_draft())
  expect checklist_shown(tab) == at_first and tab.count(css(".preview .box")) == 3
  tab.click("Seating")
  expect on_paper(tab) == ["Sam & Alex Checklist {at_first.join(" ")}"]
}

test "flags that are waved away are only counted" {
  set_time_limit(120s)
  tab = open_with(first_draft())
  wave_away(tab, cy_lonely)
  tab.reload()
  expect checklist_shown(tab) == [
    "2 things to look at",
    "1 {ali_alone}",
    "2 {lees_apart}",
    one_unseated,
    "Not listed: 1 that you said was fine.",
  ]

  tab.click("Seating")
  wave_away(tab, ali_alone)
  expect checklist_shown(tab) == [
    "1 thing to look at",
    "1 {lees_apart}",
    one_unseated,
    "Not listed: 2 that you said were fine.",
  ]
}

test "there's nothing to print once the flags are settled or waved away, though Di is unseated" {
  set_time_limit(120s)
  tab = open_with(first_draft())
  if each(true, false) {
    for target in [chair_of("Ali"), "Move only Ali", chair_of("Cy")] { tab.click(target) }
  } else {
    for flag in [ali_alone, lees_apart, cy_lonely] { wave_away(tab, flag) }
  }

  expect checklist_shown(tab) == ["Nothing for the checklist"] and tab.is_visible(one_unseated)
  expect tab.is_disabled("Print this") and on_paper(tab).join("") == ""
}

test "a cancellation adds its flags" {
  set_time_limit(120s)
  tab = open_with(first_draft())
  change_detail(tab, "Gwen Hale", "Reply", "Can't come")
  expect checklist_shown(tab) == [
    "5 things to look at",
    "1 {ali_alone}",
    "2 {lees_apart}",
    "3 {cy_lonely}",
    "4 Gus Hale knows nobody at Ash",
    "5 A cancellation left an empty chair at Ash",
    one_unseated,
  ]
}

test "a flag that comes back has its line again" {
  set_time_limit(120s)
  tab = open_with(first_draft())
  wave_away(tab, ali_alone)
  expect checklist_shown(tab) == [
    "2 things to look at",
    "1 {lees_apart}",
    "2 {cy_lonely}",
    one_unseated,
    "Not listed: 1 that you said was fine.",
  ]

  tab.click("Seating")
  tab.drag(chair_of("Bo"), "Table Ash")
  expect checklist_shown(tab) == at_first
}

test "a household that's partly waiting has a line, and everyone unseated is counted" {
  set_time_limit(120s)
  tab = open_with(first_draft())
  tab.click(chair_of("Bea"))
  tab.click("Unseat")
  expect checklist_shown(tab) == [
    "5 things to look at",
    "1 {ali_alone}",
    "2 Bea Ray needs a chair",
    "3 {lees_apart}",
    "4 {cy_lonely}",
    "5 Bo Ray knows nobody at Elm",
    "2 guests are still unseated.",
  ]
}

test "a household that's all waiting has no line, even when Worth a look has brought it up" {
  set_time_limit(120s)
  tab = open_with(first_draft())
  change_detail(tab, "Di Orr", "Reply", "No reply yet")
  expect checklist_shown(tab) == at_first[..4]
  tab.click("Seating")
  tab.click("Di Orr: coming")
  expect tab.texts(css(".headline")).has("Di Orr needs a chair")
  expect checklist_shown(tab) == at_first
}

test "printing it saves nothing, and leaves the other questions to be answered" {
  set_time_limit(120s)
  tab = open_with(first_draft())
  for choice in ["All place cards", "Caterer's sheet"] { print_out(tab, choice) }
  saved = saved_text(tab)
  print_out(tab, "Checklist")
  expect on_paper(tab)[0].contains(ali_alone) and saved_text(tab) == saved
  expect tab.texts(css(".controls [role=status] p"))
    == ["Did the 8 cards come out properly?", "Was the caterer's printout handed over?"]
  tab.click("Yes, mark as printed")
  tab.click("Yes, handed over")
  expect tab.is_visible("0 cards not yet printed")
    and tab.is_visible("0 guests and 0 totals changed")
}

test "the sample's feud is on the screen, but not on the checklist or in its counts" {
  set_time_limit(120s)
  tab = open_tab("/")
  shown = checklist_shown(tab)
  expect shown[..2] == ["1 thing to look at", "1 Felix Grant knows nobody at Linden"]
  tab.click("Seating")
  wave_away(tab, "Gunnar Berg and Sven Ek are at adjoining tables")
  expect tab.is_visible("Show 1 that you said was fine") and checklist_shown(tab) == shown

  tab.click("Undo")
  tab.click("Seating")
  wave_away(tab, "Felix Grant knows nobody at Linden")
  expect tab.count(css(".headline")) == 1 and checklist_shown(tab) == ["Nothing for the checklist"]
}

test "it's true when it's printed, even if another tab has saved and this one hasn't heard" {
  set_time_limit(120s)
  tab = open_with(first_draft())
  expect checklist_shown(tab) == at_first
  save_unheard(tab, sketch(["Ada"]))
  tab.click("Print this")
  expect tab.texts(css(".thing")) == ["1 Ada knows nobody at Oak"]
  save_unheard(tab, sketch(["Bo"]))
  expect on_paper(tab) == ["Checklist 1 thing to look at 1 Bo knows nobody at Oak"]
}
