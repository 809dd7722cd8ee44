import test_tabs { BrowserTab, css, open_tab }
import ../helpers { chair_of, open_with, rows_shown }
import ../rules/sketch { change, id_of, sketch, with_feud, with_last_names, with_top_table }
import ../rules/wedding { Wedding }

with test_tabs

fn headlines(tab: BrowserTab) -> List<Text> { tab.texts(css(".headline")) }

test "the sample's concerns are listed, marked on the plan, and can all be repaired" {
  tab = open_tab("/")
  expect headlines(tab)
    == ["Gunnar Berg and Sven Ek are at adjoining tables", "Felix Grant knows nobody at Linden"]
  expect tab.texts(css("q")) == ["The summer house, still"]
  expect tab.count(css(".mark .flag")) == 3 and tab.count(css(".mark .feud")) == 1
  for _ in 0..2 { tab.click(css(".offer:first-of-type")) }
  tab.click("Seat all")
  expect tab.is_visible("Everyone has a chair, and there's nothing left to look at.")
}

test "each kind of concern says who and where, with the gravest first" {
  tab = open_with(
    with_feud(sketch(["Ada Bo1 Abe Cy1 Eli-", "Eve Di Dot _"], unseated: "Dan Flo"), "Bo", "Cy")
  )
  expect headlines(tab) == [
    "Bo and Cy share a table",
    "Eli has none of their adults at Oak",
    "Dan needs a chair",
    "Eli & Eve are at different tables",
    "Eve knows nobody at Elm",
    "Ada & Abe aren't side by side",
  ]
}

test "a repair shows its moves on the plan, does what it says, and can be undone" {
  tab = open_with(sketch(["Ada1 Bo!2 Bea", "Cy2 Di!1 Dot"]))
  expect tab.texts(css(".step")) == ["Move Ada from Oak to Elm.", "Move Cy from Elm to Oak."]
  expect tab.texts(css(".offer small")) == ["Also settles: Cy knows nobody at Elm."]
  tab.hover(css(".offer"))
  expect tab.count(css(".arrow")) == 2
  expect tab.texts(css(".arrival[transform='translate(260 -78)']")) == ["Ada"]
  tab.click(css(".offer"))
  expect rows_shown(tab) == ["Cy Bo Bea", "Ada Di Dot"] and tab.count(css(".arrow")) == 0
  tab.click("Undo")
  expect rows_shown(tab) == ["Ada Bo Bea", "Cy Di Dot"]
}

test "a repair warns of what it would bring, and pinning a guest withdraws it" {
  tab = open_with(with_feud(sketch(["Ada!1 Abe Bo1", "_", "Cy Cal _"]), "Ada", "Bo"))
  expect tab.texts(css(".offer small")) == ["But then: Bo knows nobody at Ash."]
  tab.click(chair_of("Bo"))
  tab.click("Pin to this chair")
  expect tab.count(css(".offer")) == 0
    and tab.has_text(css(".repairs"), "No small repair was found.")
}

test "a feud with a baby is marked, listed and repaired by moving the lap" {
  tab = open_with(
    with_feud(sketch(["Ada1 Bo!1 Bea", "_", "Cy1 Cal _"], unseated: "Ari~"), "Ari", "Bo")
  )
  expect headlines(tab) == ["Ari and Bo share a table"]
  expect tab.count(css(".mark .flag")) == 2 and tab.count(css(".mark .feud")) == 1
  expect tab.texts(css(".step")) == ["Move Ada from Oak to Ash."]
  tab.click("Friends & feuds")
  expect tab.texts(css(".feud .badge")) == ["Same table"]
}

test "a double click accepts one repair, and not the next one too" {
  tab = open_with(sketch(["Ada1 Bo2 Bea Cy3", "Di13 Dot _ _"]))
  tab.double_click(css(".offer:first-of-type"))
  tab.click("Undo")
  expect rows_shown(tab) == ["Ada Bo Bea Cy", "Di Dot _ _"]
}

test "a concern can be waved away, and brought back" {
  tab = open_with(sketch(["Ada"]))
  expect tab.has_text(css(".repairs"), "They don't share a circle with anyone who's coming.")
  tab.click("It's fine as it is")
  tab.reload()
  expect headlines(tab) == [] and tab.count(css(".mark")) == 0
  tab.click("Show 1 that you said was fine")
  expect headlines(tab) == ["Ada knows nobody at Oak"]
}

test "a waiting household can ask for a suggestion" {
  tab = open_with(sketch(["Bo2 Bea _ _", "Cy1 Cal _ _"], unseated: "Ada1 Abe"))
  expect headlines(tab) == [] and tab.texts(css(".concerns .badge")) == ["0"]
  expect tab.texts(css(".waiting .badge")) == ["2"]
  tab.click("Suggest a table for Ada & Abe")
  expect headlines(tab) == ["Ada & Abe need 2 chairs"]
  expect tab.texts(css(".step")) == ["Seat Ada and Abe at Elm.", "Seat Ada and Abe at Oak."]
  expect tab.texts(css(".offer:nth-of-type(2) small"))
    == ["But then: Ada and Abe know only each other."]
  expect tab.count(css(".offer small")) == 1
}

test "the marks are on the right chairs, and an arrow runs from the old chair to the new" {
  tab = open_with(with_feud(sketch(["Ada!1 Bo1", "_", "_"]), "Ada", "Bo"))
  for chair in ["Ada", "Bo"] {
    box = tab.bounding_box(chair_of(chair))
    expect tab.bounding_boxes(css(".mark .flag")).count(flag => flag.overlaps(box)) == 1
  }

  // Bo's chair is at (0, 78), and the one at Ash is at (520, -78).
  tab.hover(css(".offer:first-of-type"))
  path = (tab.attribute(css(".arrow"), "d") else "").replace("M", "").words().list()
  expect (path[0].to_float() else 999.0).abs() < 30.0
  expect ((path[4].to_float() else 999.0) - 520.0).abs() < 30.0
}

test "the couple aren't taken from the top table to keep a lonely guest company" {
  tab = open_with(with_top_table(sketch(["Iris1 Di Dot _ _", "Nora1 Ned"]), "Elm"))
  expect headlines(tab) == ["Iris knows nobody at Oak"] and tab.count(css(".offer")) == 0
  tab.press_in("Table Elm", "enter")
  tab.type("Shape", "Round")
  tab.click("Save")
  expect tab.texts(css(".step")).has("Move Nora and Ned from Elm to Oak.")
}

// Dot has no lap chosen. She's with Abe, until Ada, who was entered first, has a chair.
fn baby_at_elm() -> Wedding {
  var wedding = sketch(["Ada Ali- Gus Gwen _", "Abe Bo Bea"], unseated: "Adot~")
  wedding.plan.unseat(id_of(wedding, "Ada"))
  change(edit wedding, "Adot", it => it.first_name = "Dot")
  with_last_names(wedding, [("Ada Abe Ali Dot", "Lee"), ("Gus Gwen", "Hale"), ("Bo Bea", "Ray")])
}

// Abe's table and Dot's, on the seating list.
fn listed_tables(tab: BrowserTab) -> List<Text> {
  tab.click("Print")
  entries = tab.texts(css(".entry")).filter(it => it.contains("Abe") or it.contains("Dot"))
  tab.click("Seating")
  entries.map(entry => Text(entry.cut_last(' ').1 else ""))
}

test "neither a repair nor Seat all takes a baby from the adult she was with" {
  set_time_limit(120s)
  tab = open_with(baby_at_elm())
  expect listed_tables(tab) == ["Elm", "Elm"]
  flag = css(".headline", showing: "Ada Lee needs a chair")
  tab.click(flag)
  repairs = tab.count(css(".offer"))
  expect repairs > 0
  for place in 1..=repairs {
    tab.click(flag)
    tab.click(css(".offer:nth-of-type({place})"))
    [abe, dot] = listed_tables(tab) else panic("both are listed")
    expect dot == abe
    tab.click("Undo")
  }

  tab.click("Seat all")
  expect listed_tables(tab) == ["Elm", "Elm"]
}

test "a drag can take a baby from the adult she was with" {
  set_time_limit(120s)
  tab = open_with(baby_at_elm())
  tab.drag("Seat Ada Lee", "Table Oak")
  tab.click("Print")
  expect tab.texts(css(".entry")).filter(it => it.starts_with("Lee"))
    == ["Lee, Abe Elm", "Lee, Ada Oak", "Lee, Ali Oak", "Lee, Dot (on a lap) Oak"]
}
