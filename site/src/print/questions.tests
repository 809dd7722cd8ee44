// The questions that follow a printing, when there's another before they're answered.
import test_tabs { BrowserTab, css }
import ../helpers { chair_of, change_detail, on_paper, open_with }
import ../rules/sketch { change, sketch }
import ../rules/wedding { Wedding }

with test_tabs

const warning = "You've printed more than once since you last answered, and the printouts differ. Say yes only for the latest."

fn three_at_oak() -> Wedding {
  var wedding = sketch(["Ann Bo Tom", "_ _"])
  for (name, last_name) in [("Ann", "Lee"), ("Bo", "Ray"), ("Tom", "Hill")] {
    change(edit wedding, name, it => it.last_name = last_name)
  }

  wedding
}

fn print(tab: BrowserTab, choice: Str) {
  for label in ["Print", choice, "Print this"] { tab.click(label) }
}

// Whether the cards' question has the warning, and the caterer's. It's none for one that isn't
// asked.
fn warnings(tab: BrowserTab) -> (Bool?, Bool?) {
  tab.click("Print")
  asked = tab.texts(css(".controls [role=status]"))
  (
    asked.first_where(it => it.starts_with("Did the")).map(it => it.contains(warning)),
    asked.first_where(it => it.starts_with("Was the caterer's")).map(it => it.contains(warning)),
  )
}

test "the caterer's question warns of a different printing, until it's answered" {
  set_time_limit(120s)
  tab = open_with(three_at_oak())
  for _ in 0..2 { print(tab, "Caterer's sheet") }
  expect warnings(tab) == (none, false)
  change_detail(tab, "Tom Hill", "Dietary note", "Shellfish")
  tab.click("Seating")
  _ = on_paper(tab)
  expect warnings(tab) == (none, true)
  tab.reload()
  expect warnings(tab) == (none, true)
  print(tab, "Caterer's sheet")
  expect warnings(tab) == (none, true)

  tab.click("No, it wasn't")
  expect tab.is_visible("Nothing handed over yet")
  tab.click("Print this")
  expect warnings(tab) == (none, false)
  tab.click("Yes, handed over")
  expect tab.is_visible("0 guests and 0 totals changed")
}

test "the cards' question is judged apart from the caterer's" {
  set_time_limit(120s)
  tab = open_with(three_at_oak())
  for choice in ["Caterer's sheet", "Changed place cards"] { print(tab, choice) }
  for target in ["Seating", chair_of("Bo"), "Move Bo", "Table Elm"] { tab.click(target) }
  print(tab, "Changed place cards")
  expect warnings(tab) == (true, false)
  tab.click("Yes, mark as printed")
  expect tab.is_visible("Every place card is up to date.")
}
