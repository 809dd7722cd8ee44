import ./sketch { Drawn, first_draft, id_of, table_named, with_feud }

expect of(Wedding {}) == Checklist { flags: [], unseated: 0, waved_away: 0 }

test "a flag that's waved away, or a household that's all waiting, is counted and not listed" {
  var wedding = first_draft()
  ali = id_of(wedding, "Ali")
  waving.wave_away(edit wedding, :lonely(id_of(wedding, "Cy"), table_named(wedding, "Oak")))
  expect of(wedding) == Checklist {
    flags: [
      :child_alone(ali, table_named(wedding, "Elm")),
      :split(wedding.plan.guests[ali].household),
    ],
    unseated: 1,
    waved_away: 1,
  }
}

test "a feud is neither listed nor counted, even once it's waved away" {
  var wedding = with_feud(first_draft(), "Ada", each("Cy", "Bo"))
  feud = copy concerns.find(wedding).first_where(it => it is :feud(_, _, _)) else panic("no feud")
  expect of(wedding) == of(first_draft())
  waving.wave_away(edit wedding, feud)
  expect of(wedding) == of(first_draft())
}

test "it has the screen's flags in the screen's order, whichever are waved away" (
  drawn: Drawn,
  is_fine: [Bool; 7],
) {
  var wedding = drawn.wedding()
  var expected = Checklist { flags: [], unseated: 0, waved_away: 0 }
  plan = copy wedding.plan
  for at, flag in concerns.outstanding(wedding) {
    if flag is :waiting(household) {
      party = plan.guests.filter((_, it) => it.household == household and it.needs_chair()).keys()
      expected.unseated += party.count(id => not plan.seats.has(id))
      if party.any(id => plan.seats.has(id)) { expected.flags.push(flag) }
    } else if is_fine[at % 7] {
      waving.wave_away(edit wedding, flag)
      if flag is not :feud(_, _, _) { expected.waved_away += 1 }
    } else if flag is not :feud(_, _, _) {
      expected.flags.push(flag)
    }
  }

  expect of(wedding) == expected
}
