import test_tabs { css, open_tab }
import ../helpers { chair_of, open_with, rows_shown, unseated_shown }
import ../rules/sketch { sketch }

with test_tabs

test "a new partner at a full table is unseated until a repair is chosen" {
  tab = open_with(sketch(["Bo1 Cy12 Ada1", "Di2 Dot _ _"]))
  tab.click(chair_of("Ada"))
  tab.click("Add a partner")
  tab.click("Save")
  expect tab.is_visible("Give the guest a first name.")
  tab.type("First name", "Sam")
  tab.press("enter")
  expect unseated_shown(tab) == ["Sam"]
    and tab.texts(css(".open .headline")) == ["Sam needs a chair"]
  expect tab.texts(css(".offer")) == [
    "Move Cy from Oak to Elm. Seat Sam at Oak.",
    "Add a chair at Oak. Seat Sam at Oak.",
    "Move Ada from Oak to Elm. Seat Sam at Elm. But then: Ada and Sam know only each other.",
  ]
  tab.click(css(".offer:nth-of-type(2)"))
  expect rows_shown(tab) == ["Bo Cy Ada Sam", "Di Dot _ _"] and unseated_shown(tab) == []
}

test "a cancellation that leaves someone lonely brings up that first" {
  tab = open_with(sketch(["Ada1 Bo1 Cy Cal", "Di1 Dot _", "Eve"]))
  tab.click(chair_of("Bo"))
  tab.click("Can't come")
  expect rows_shown(tab)[0] == "Ada _ Cy Cal" and unseated_shown(tab) == []
  expect tab.texts(css(".open .headline")) == ["Ada knows nobody at Oak"]
  expect tab.texts(css(".offer"))[0].starts_with("Move Ada from Oak to Elm.")
}

test "a cancellation that harms nobody offers to take the chair away" {
  tab = open_with(sketch(["Ada1 Bo1 Cy1"]))
  tab.click(chair_of("Bo"))
  tab.click("Can't come")
  expect tab.texts(css(".headline")) == ["A cancellation left an empty chair at Oak"]
  expect tab.texts(css(".step")) == ["Take a chair away from Oak.", "Shift Cy along at Oak."]
  tab.click(css(".offer"))
  expect rows_shown(tab) == ["Ada Cy"] and tab.count(css(".concern")) == 0
}

test "a late yes is offered chairs among friends, and a late no just leaves the list" {
  tab = open_tab("/")
  expect tab.texts(css(".awaited .badge")) == ["3"]
  tab.click("Ade & Grace Bello: can't come")
  tab.click("Noor Aziz: coming")
  expect not tab.is_visible(css(".awaited"))
    and unseated_shown(tab) == ["Sam", "Jo", "Iris", "Noor"]
  expect tab.texts(css(".open .headline")) == ["Noor Aziz needs a chair"]
  expect tab.texts(css(".step")).has("Seat Noor at Rowan.")
}

test "a guest who turns out to be a baby gives up their chair for a lap" {
  tab = open_with(sketch(["Ada Abe Ari"]))
  tab.click(chair_of("Ari"))
  tab.click("Change details")
  tab.type("Age", "Baby on a lap")
  tab.type("On whose lap", "Abe")
  tab.click("Save")
  expect rows_shown(tab) == ["Ada Abe _"] and unseated_shown(tab) == []
  expect tab.texts(css(".chair[aria-label^='Abe'] .baby")) == ["A"]
}

test "a form that's abandoned changes nothing, and starts afresh" {
  tab = open_with(sketch(["Ada Abe"]))
  for _ in 0..2 {
    tab.click(chair_of("Ada"))
    tab.click("Change details")
    expect tab.value("First name") == "Ada"
    tab.type("First name", "Zed")
    tab.press("escape")
  }

  expect rows_shown(tab) == ["Ada Abe"] and tab.is_disabled("Undo")
}

test "a household cancels as one, baby and all" {
  tab = open_with(sketch(["Ada Abe Bo Bea"], unseated: "Ari~"))
  tab.click(chair_of("Abe"))
  tab.click("None of the household can come")
  expect tab.texts(css(".headline")) == ["Cancellations left 2 empty chairs at Oak"]
  tab.click(css(".offer"))
  expect rows_shown(tab) == ["Bo Bea"]
}

test "correcting a name doesn't take back a cancellation from another tab" {
  set_time_limit(120s)
  tab = open_with(sketch(["Ada1 Bo1 Cy1"]))
  other = open_tab("/")
  tab.click(chair_of("Ada"))
  tab.click("Change details")
  other.click(chair_of("Ada"))
  other.click("Can't come")
  tab.type("Last name", "Li")
  tab.click("Save")
  expect rows_shown(tab) == ["_ Bo Cy"] and unseated_shown(tab) == []
}
