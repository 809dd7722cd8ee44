// The questions that follow a printing, and their warning when there's another before an answer.
import random
import test_tabs { BrowserTab, css, open_tab }
import ../helpers {
  back_up, chair_of, change_detail, hand_over, move, on_paper, open_backup, open_with, preview,
  print_out, save_text, save_unheard, save_with_open_questions,
}
import ../rules/sketch { sketch, with_last_names }
import ../rules/wedding { Wedding }

with test_tabs

const warning = "You've printed more than once since you last answered, and the printouts differ. Say yes only for the latest."

fn three_at_oak() -> Wedding {
  wedding = Wedding { ..sketch(["Ann Bo Tom _", "_ _"]), couple: "Sam & Alex" }
  with_last_names(wedding, [("Ann", "Lee"), ("Bo", "Ray"), ("Tom", "Hill")])
}

// Whether the cards' question has the warning, and the caterer's. It's none for one that isn't
// asked.
fn warnings(tab: BrowserTab) -> (Bool?, Bool?) {
  tab.click("Print")
  asked = tab.texts(css(".controls [role=status]"))
  (
    asked.first_where(it => it.starts_with("Did the")).map(it => it.contains(warning)),
    asked.first_where(it => it.starts_with("Was the caterer's")).map(it => it.contains(warning)),
  )
}

test "No ends the caterer's question, and leaves the changes still to be handed over" {
  set_time_limit(120s)
  tab = open_with(three_at_oak())
  hand_over(tab, "Caterer's sheet")
  change_detail(tab, "Tom Hill", "Dietary note", "Shellfish")
  print_out(tab, "Changes for the caterer")
  expect warnings(tab) == (none, false)
  tab.click("No, it wasn't")
  expect warnings(tab) == (none, none)
  expect tab.texts(css(".line")) == [
    "Was Oak, chair 3 Tom Hill Not chosen",
    "Now Oak, chair 3 Tom Hill Not chosen Shellfish",
    "No total has changed.",
  ]
}

test "No ends the cards' question, and leaves the changed cards still to be printed" {
  set_time_limit(120s)
  tab = open_with(three_at_oak())
  print_out(tab, "Changed place cards")
  tab.click("Yes, mark as printed")
  move(tab, "Bo", "Table Elm")
  print_out(tab, "Changed place cards")
  expect warnings(tab) == (false, none)
  tab.click("No")
  expect warnings(tab) == (none, none)
  expect tab.texts(css(".front")) == ["Bo Ray Elm"]
  expect tab.texts(css(".outdated li")) == ["Bo Ray, Oak"]
}

test "the caterer's question warns of a different printing, until it's answered" {
  set_time_limit(120s)
  tab = open_with(three_at_oak())
  for _ in 0..2 { print_out(tab, "Caterer's sheet") }
  expect warnings(tab) == (none, false)
  change_detail(tab, "Tom Hill", "Dietary note", "Shellfish")
  tab.click("Seating")
  _ = on_paper(tab)
  expect warnings(tab) == (none, true)
  tab.reload()
  expect warnings(tab) == (none, true)
  print_out(tab, "Caterer's sheet")
  expect warnings(tab) == (none, true)

  tab.click("No, it wasn't")
  expect tab.is_visible("Nothing handed over yet")
  tab.click("Print this")
  expect warnings(tab) == (none, false)
  tab.click("Yes, handed over")
  expect tab.is_visible("0 guests and 0 totals changed")
}

test "the cards' question is judged apart from the caterer's" {
  set_time_limit(120s)
  tab = open_with(three_at_oak())
  for choice in ["Caterer's sheet", "Changed place cards"] { print_out(tab, choice) }
  move(tab, "Bo", "Table Elm")
  print_out(tab, "Changed place cards")
  expect warnings(tab) == (true, false)
  tab.click("Yes, mark as printed")
  expect tab.is_visible("Every place card is up to date.")
}

// What a question should say, going by each printing since it was last answered.
fn due(printings: [List<Text>]) -> Bool? {
  first = try printings.first()
  printings.any(other => other != first)
}

fn read_off(tab: BrowserTab, choice: Str, parts: Str) -> List<Text> {
  preview(tab, choice)
  tab.texts(css(parts)).sorted()
}

table Step      | label: Str {
  changed_cards | "Changed place cards"
  all_cards     | "All place cards"
  sheet         | "Caterer's sheet"
  changes       | "Changes for the caterer"
  list          | "Seating list"
  cards_yes     | "Yes, mark as printed"
  cards_no      | "No"
  caterer_yes   | "Yes, handed over"
  caterer_no    | "No, it wasn't"
  undo          | "Undo"
  reload        | ""
  note          | ""
  move          | ""
  trade         | ""
}

test "a question warns just when the printings since it was last answered aren't all alike" {
  set_time_limit(180s)
  var dice = random.new(each(1, 2, 3, 4))
  var cards = List<List<Text>>(), orders = List<List<Text>>()
  tab = open_with(three_at_oak())
  for turn in 0..70 {
    step = Step.all[dice.below(Step.all.size)]
    match step {
      :changed_cards | :all_cards | :sheet | :changes | :list => {
        order = read_off(tab, "Caterer's sheet", ".line")
        fronts = read_off(tab, step.label, ".front")
        if not fronts.is_empty() { cards.push(fronts) }
        if tab.is_visible(css(".caterer")) { orders.push(order) }
        _ = on_paper(tab)
      }
      :cards_yes | :cards_no => if not replace(edit cards, []).is_empty() { tab.click(step.label) }
      :caterer_yes | :caterer_no => if not replace(edit orders, []).is_empty() {
        tab.click(step.label)
      }
      :undo => if not tab.is_disabled(step.label) { tab.click(step.label) }
      :reload => tab.reload()
      :note => change_detail(tab, "Tom Hill", "Dietary note", "Note {dice.below(2)}")
      :move => {
        tab.click("Seating")
        to = if tab.is_visible(css("[aria-label^='Bo Ray, Oak']")) {
          "Table Elm"
        } else {
          "Table Oak"
        }

        move(tab, "Bo", to)
      }
      :trade => move(tab, "Ann", chair_of("Tom"))
    }

    expect (turn, step, warnings(tab)) == (turn, step, (due(cards), due(orders)))
  }
}

test "the warnings outlast Undo and a blank page, and go into a backup with their questions" {
  set_time_limit(120s)
  tab = open_with(three_at_oak())
  print_out(tab, "All place cards")
  tab.click("Yes, mark as printed")
  for choice in ["All place cards", "Caterer's sheet"] { print_out(tab, choice) }
  change_detail(tab, "Tom Hill", "Last name", "Dale")
  for choice in ["Caterer's sheet", "Changed place cards"] { print_out(tab, choice) }
  tab.click("Undo")
  expect on_paper(tab).join("") == "" and warnings(tab) == (true, true)

  backup = back_up(tab)
  phone = open_tab("/", browser: "phone")
  open_backup(phone, backup)
  expect warnings(phone) == (true, true)

  // In a tie, the page's own records stay, and its own questions.
  for label in ["No", "No, it wasn't"] { tab.click(label) }
  for choice in ["All place cards", "Caterer's sheet"] { print_out(tab, choice) }
  open_backup(tab, backup)
  expect warnings(tab) == (false, false)
}

test "a question from an older save starts without the warning" {
  set_time_limit(120s)
  tab = open_tab("/")
  cards = `"sent": [{"guest": 1, "name": "Ann", "table": "Oak"}]`
  order = `"caterer": {"sent": {"lines": [], "totals": []}}`
  save_text(tab, `{"wedding": {}, ` + [cards, order].join(", ") + "}")
  expect warnings(tab) == (false, false)
  print_out(tab, "Caterer's sheet")
  expect warnings(tab) == (false, true)
}

test "a save or a backup opens with its records, its questions and what was waved away" {
  set_time_limit(120s)
  tab = open_tab("/")
  if each(true, false) {
    open_backup(tab, save_with_open_questions)
  } else {
    save_text(tab, save_with_open_questions)
    tab.reload()
  }

  expect tab.texts(css(".headline"))
    == ["Ann Lee knows nobody at Oak", "Tom Hill knows nobody at Oak"]
  expect tab.is_visible("Show 1 that you said was fine")
  expect warnings(tab) == (true, true) and tab.is_visible("Did the 1 card come out properly?")

  // It's written as it was, so a tab that still has the earlier page loses nothing.
  expect back_up(tab) == save_with_open_questions

  for label in ["Yes, mark as printed", "Yes, handed over"] { tab.click(label) }
  expect tab.is_visible("0 cards not yet printed")
    and tab.is_visible("0 guests and 0 totals changed")
  expect tab.texts(css(".outdated li")) == ["Bo Ray, Oak"]
}

test "one printing from a tab that hasn't heard of a change doesn't count as two" {
  set_time_limit(120s)
  tab = open_with(three_at_oak())
  preview(tab, "Caterer's sheet")
  save_unheard(tab, sketch(["Cy"]))
  tab.click("Print this")
  expect on_paper(tab)[0].contains("Cy") and warnings(tab) == (none, false)
}
