import test_tabs { BrowserTab, css, open_tab }
import ../helpers {
  back_up, chair_of, change_detail, hand_over, open_backup, open_with, preview, print_out,
}
import ../rules/sketch { dinner, sketch, table_named }
import ../rules/tables { Shape }
import ../rules/wedding { Wedding }

with test_tabs

test "the caterer's sheet has the totals, then each table, and then those who aren't seated" {
  tab = open_with(dinner())
  preview(tab, "Caterer's sheet")
  expect tab.texts(css(".couple")) == ["Sam & Alex"]
  expect tab.texts(css(".total")).join(", ")
    == "Beef 2, Risotto 2, Pasta 1, Not chosen 1, Adults 5, Children 1, Babies 1"
  expect tab.is_visible("1 guest hasn't replied.")
  expect tab.texts(css(".title, .counts, .line")) == [
    "Oak",
    "Beef 1 · Risotto 1 · Pasta 1",
    "1 Ada Lee Beef No nuts",
    "2 Abe Lee Risotto",
    "2 Amy Lee (baby) No egg",
    "3 Ali Lee (child) Pasta",
    "Elm",
    "Beef 1 · Not chosen 1",
    "1 Bo Ray Beef",
    "3 Bea Ray Not chosen",
    "Not yet seated",
    "Cy Fox Risotto Vegan",
  ]
}

test "an empty wedding's sheet has its totals at zero" {
  tab = open_with(Wedding {})
  preview(tab, "Caterer's sheet")
  expect tab.texts(css(".total")) == ["Not chosen 0", "Adults 0", "Children 0", "Babies 0"]
  expect tab.count(css(".part")) == 0
}

// The middle of each match, from the first one's, in steps of the distance between the first two.
fn layout_of(tab: BrowserTab, target: Str) -> List<(F64, F64)> {
  middles = tab.bounding_boxes(target).map(it => (it.x + it.width / 2.0, it.y + it.height / 2.0))
  offsets = middles.map(((x, y)) => (x - middles[0].0, y - middles[0].1))
  step = offsets[1].0.hypot(offsets[1].1)
  offsets.map(((x, y)) => (x / step, y / step))
}

test "a table's drawing faces as on the plan, with its chairs numbered clockwise from 1" {
  set_time_limit(120s)
  var wedding = sketch(["_ _ _ _ _"])
  oak = table_named(wedding, "Oak")
  wedding.plan.change_table(oak, Table { ..wedding.plan.tables[oak], shape: each(Shape.all) })
  tab = open_with(wedding)
  on_plan = layout_of(tab, css(".chair .vacant"))
  preview(tab, "Caterer's sheet")
  drawn = layout_of(tab, css(".seat circle"))
  expect tab.texts(css(".seat")) == ["1", "2", "3", "4", "5"] and drawn.size == 5
  for at, (x, y) in drawn { expect (x - on_plan[at].0).hypot(y - on_plan[at].1) < 0.05 }

  // Going clockwise on a page is turning right about the table, from each chair to the next.
  middle = tab.bounding_box(css(".part svg > g:first-child"))
  chairs = tab.bounding_boxes(css(".seat circle")).map(it => {
    (
      it.x - middle.x + (it.width - middle.width) / 2.0,
      it.y - middle.y + (it.height - middle.height) / 2.0,
    )
  })

  for at in 1..5 {
    expect chairs[at - 1].0 * chairs[at].1 > chairs[at - 1].1 * chairs[at].0
  }
}

fn changes_shown(tab: BrowserTab) -> List<Text> {
  preview(tab, "Changes for the caterer")
  tab.texts(css(".line"))
}

fn has_nothing_to_print(tab: BrowserTab, why: Str) -> Bool {
  changes_shown(tab) == [] and tab.has_text(css(".nothing"), why) and tab.is_disabled("Print this")
}

test "the caterer is told who is new, who has changed and who is gone, and Undo can't take it back" {
  set_time_limit(120s)
  tab = open_with(dinner())
  expect has_nothing_to_print(tab, "Nothing has been handed to the caterer yet.")
  hand_over(tab, "Caterer's sheet")
  change_detail(tab, "Bo Ray", "Reply", "Can't come")
  change_detail(tab, "Di Orr", "Reply", "Coming")
  for label in ["Seating", "Seat Di Orr", "Empty, Elm chair 1"] { tab.click(label) }
  change_detail(tab, "Bea Ray", "Dish", "Risotto")
  expect changes_shown(tab) == [
    "New Elm, chair 1 Di Orr Beef",
    "Was Elm, chair 3 Bea Ray Not chosen",
    "Now Elm, chair 3 Bea Ray Risotto",
    "Gone Elm, chair 1 Bo Ray Beef",
    "Risotto: was 2, now 3",
    "Not chosen: was 1, now 0",
  ]

  expect tab.is_visible("3 guests and 2 totals changed")
  hand_over(tab, "Changes for the caterer")
  expect has_nothing_to_print(tab, "Nothing has changed")
  tab.click("Undo")
  expect changes_shown(tab) == [
    "Was Elm, chair 3 Bea Ray Risotto",
    "Now Elm, chair 3 Bea Ray Not chosen",
    "Risotto: was 3, now 2",
    "Not chosen: was 0, now 1",
  ]
}

fn trade_chairs(tab: BrowserTab) {
  for target in ["Seating", chair_of("Ada"), "Move only Ada", chair_of("Abe")] { tab.click(target) }
}

test "trading chairs changes whole lines, notes and all, until they're traded back" {
  set_time_limit(120s)
  tab = open_with(dinner())
  hand_over(tab, "Caterer's sheet")
  trade_chairs(tab)
  expect changes_shown(tab) == [
    "Was Oak, chair 2 Abe Lee Risotto",
    "Now Oak, chair 1 Abe Lee Risotto",
    "Was Oak, chair 1 Ada Lee Beef No nuts",
    "Now Oak, chair 2 Ada Lee Beef No nuts",
    "Was Oak, chair 2 Amy Lee (baby) No egg",
    "Now Oak, chair 1 Amy Lee (baby) No egg",
    "No total has changed.",
  ]

  trade_chairs(tab)
  expect has_nothing_to_print(tab, "Nothing has changed")
}

test "yes records the sheet as it was printed, after a reload, and an older backup doesn't undo it" {
  set_time_limit(120s)
  tab = open_with(dinner())
  backup = back_up(tab)
  print_out(tab, "Caterer's sheet")
  change_detail(tab, "Ada Lee", "Dietary note", "No nuts or sesame")
  tab.reload()
  for label in ["Print", "Yes, handed over"] { tab.click(label) }
  expect changes_shown(tab) == [
    "Was Oak, chair 1 Ada Lee Beef No nuts",
    "Now Oak, chair 1 Ada Lee Beef No nuts or sesame",
    "No total has changed.",
  ]

  expect tab.is_visible("5 cards not yet printed")
  hand_over(tab, "Changes for the caterer")
  open_backup(tab, backup)
  expect changes_shown(tab) == [
    "Was Oak, chair 1 Ada Lee Beef No nuts or sesame",
    "Now Oak, chair 1 Ada Lee Beef No nuts",
    "No total has changed.",
  ]
}

fn add_guest(tab: BrowserTab, name: Str) {
  tab.click("Guests")
  tab.click("Add a guest")
  tab.type("First name", name)
  tab.click("Save")
}

test "a guest who is added after Undo or a backup isn't taken for the one that it took away" {
  set_time_limit(120s)
  (is_undone, is_answered_first) = each((true, true), (true, false), (false, true))
  tab = open_with(dinner())
  backup = back_up(tab)
  add_guest(tab, "Flo")
  print_out(tab, "Caterer's sheet")
  if is_answered_first { tab.click("Yes, handed over") }
  if is_undone { tab.click("Undo") } else { open_backup(tab, backup) }
  add_guest(tab, "Zed")
  if not is_answered_first {
    for label in ["Print", "Yes, handed over"] { tab.click(label) }
  }

  expect changes_shown(tab) == [
    "Gone Not yet seated Flo Not chosen",
    "New Not yet seated Zed Not chosen",
    "No total has changed.",
  ]
}

test "the caterer's question and the cards' are answered separately, in any tab" {
  set_time_limit(120s)
  tab = open_with(dinner())
  for choice in ["All place cards", "Caterer's sheet"] { print_out(tab, choice) }
  other = open_tab("/")
  other.click("Print")
  other.click("No, it wasn't")
  expect not tab.is_visible("Yes, handed over")
  tab.click("Print this")
  other.click("Yes, mark as printed")
  expect has_nothing_to_print(tab, "Nothing has been handed") and tab.is_visible("Yes, handed over")
}

test "the browser's own Print asks too, unless there was nothing to print" {
  set_time_limit(120s)
  tab = open_with(dinner())
  for (choice, is_asked) in [("Changes for the caterer", false), ("Caterer's sheet", true)] {
    preview(tab, choice)
    tab.set_printing(true)
    tab.set_printing(false)
    expect tab.is_visible("Yes, handed over") == is_asked
  }
}

test "a new wedding has no record and no question" {
  set_time_limit(120s)
  tab = open_tab("/")
  hand_over(tab, "Caterer's sheet")
  for label in ["Print this", "Start your own", "Start"] { tab.click(label) }
  expect has_nothing_to_print(tab, "Nothing has been handed")
    and not tab.is_visible("Yes, handed over")
}

test "a note of 300 characters stays within the page and its frame, on paper and on a phone" {
  set_time_limit(120s)
  tab = open_with(dinner())
  hand_over(tab, "Caterer's sheet")
  change_detail(tab, "Bea Ray", "Dietary note", each("No nut oil. ".repeat(25), "W".repeat(300)))
  for choice in ["Caterer's sheet", "Changes for the caterer"] {
    preview(tab, choice)

    // The first is the width of A4, less its margins.
    for (width, is_on_paper) in [(688, true), (360, false)] {
      tab.resize(width, 740)
      tab.set_printing(is_on_paper)
      expect not tab.overflows_horizontally(css("html, .caterer, .line, .diet"))
      frames = tab.bounding_boxes(css(".diet"))
      expect frames.all(it => it.x >= 0.0 and it.x + it.width <= F64(width))
      expect frames.any(it => it.height > 50.0)
    }
  }
}
