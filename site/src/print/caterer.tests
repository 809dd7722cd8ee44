import test_tabs { BrowserTab, css }
import ../helpers { open_with }
import ../rules/sketch { dinner, sketch, table_named }
import ../rules/tables { Shape }
import ../rules/wedding { Wedding }

with test_tabs

fn choose(tab: BrowserTab, choice: Str) {
  tab.click("Print")
  tab.click(choice)
}

test "the caterer's sheet has the totals, then each table, and then those who aren't seated" {
  tab = open_with(dinner())
  choose(tab, "Caterer's sheet")
  expect tab.texts(css(".couple")) == ["Sam & Alex"]
  expect tab.texts(css(".total")).join(", ")
    == "Beef 2, Risotto 2, Pasta 1, Not chosen 1, Adults 5, Children 1, Babies 1"
  expect tab.is_visible("1 guest hasn't replied.")
  expect tab.texts(css(".title, .counts, .line")) == [
    "Oak",
    "Beef 1 · Risotto 1 · Pasta 1",
    "1 Ada Lee Beef No nuts",
    "2 Abe Lee Risotto",
    "2 Amy Lee (baby) No egg",
    "3 Ali Lee (child) Pasta",
    "Elm",
    "Beef 1 · Not chosen 1",
    "1 Bo Ray Beef",
    "3 Bea Ray Not chosen",
    "Not yet seated",
    "Cy Fox Risotto Vegan",
  ]
}

test "an empty wedding's sheet has its totals at zero" {
  tab = open_with(Wedding {})
  choose(tab, "Caterer's sheet")
  expect tab.texts(css(".total")) == ["Not chosen 0", "Adults 0", "Children 0", "Babies 0"]
  expect tab.count(css(".part")) == 0
}

// The middle of each match, from the first one's, in steps of the distance between the first two.
fn layout_of(tab: BrowserTab, target: Str) -> List<(F64, F64)> {
  middles = tab.bounding_boxes(target).map(it => (it.x + it.width / 2.0, it.y + it.height / 2.0))
  offsets = middles.map(((x, y)) => (x - middles[0].0, y - middles[0].1))
  step = offsets[1].0.hypot(offsets[1].1)
  offsets.map(((x, y)) => (x / step, y / step))
}

test "a table's drawing faces as on the plan, with its chairs numbered clockwise from 1" {
  set_time_limit(120s)
  var wedding = sketch(["_ _ _ _ _"])
  oak = table_named(wedding, "Oak")
  wedding.plan.change_table(oak, Table { ..wedding.plan.tables[oak], shape: each(Shape.all) })
  tab = open_with(wedding)
  on_plan = layout_of(tab, css(".chair .vacant"))
  choose(tab, "Caterer's sheet")
  drawn = layout_of(tab, css(".seat circle"))
  expect tab.texts(css(".seat")) == ["1", "2", "3", "4", "5"] and drawn.size == 5
  for at, (x, y) in drawn { expect (x - on_plan[at].0).hypot(y - on_plan[at].1) < 0.05 }

  // Going clockwise on a page is turning right about the table, from each chair to the next.
  middle = tab.bounding_box(css(".part svg > g:first-child"))
  chairs = tab.bounding_boxes(css(".seat circle")).map(it => {
    (
      it.x - middle.x + (it.width - middle.width) / 2.0,
      it.y - middle.y + (it.height - middle.height) / 2.0,
    )
  })

  for at in 1..5 {
    expect chairs[at - 1].0 * chairs[at].1 > chairs[at - 1].1 * chairs[at].0
  }
}
