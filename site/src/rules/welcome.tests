import ./sketch { Drawn, id_of, rows_of, sketch, table_named, with_feud, with_top_table }

fn after_seating_everyone(wedding: Wedding) -> List<Text> {
  rows_of((seat_everyone(wedding) else panic("nobody was seated")).after)
}

test "a table's welcome counts the room, the friends and any feud within earshot" {
  wedding = with_feud(sketch(["Ada1 Bo1 Cy2 _", "_ _", "Di _"], unseated: "Eve1"), "Di", "Eve")
  eve = [id_of(wedding, "Eve")]
  expect at(wedding, eve, table_named(wedding, "Oak"))
    == Welcome { room: 1, friends: 2, has_feud: false }
  expect at(wedding, eve, table_named(wedding, "Elm"))
    == Welcome { room: 2, friends: 0, has_feud: true }
}

test "everyone is seated with their friends, and large parties go first" {
  wedding = sketch(["_ _ _ _", "_ _ _ _"], unseated: "Di2 Cy1 Bo2 Bea Ada1 Abe Ali-")
  expect after_seating_everyone(wedding) == ["Ada Abe Ali Cy", "Bo Bea Di _"]
}

test "a party is left waiting rather than be split, or put within earshot of a feud" {
  wedding = with_feud(sketch(["Ada _", "_", "_"], unseated: "Bo Bea Cy Di"), "Ada", "Cy")
  expect after_seating_everyone(wedding) == ["Ada Di", "_", "Cy"]
  expect seat_everyone(sketch(["Ada", "_"], unseated: "Abe")) is none
}

test "a baby's feud counts against a table, whichever side is seated first" {
  baby_first = with_feud(sketch(["Ada _ _", "_", "_"], unseated: "Ari~ Bo"), "Ari", "Bo")
  expect after_seating_everyone(baby_first) == ["Ada _ _", "_", "Bo"]
  baby_last = with_feud(sketch(["Bo _ _", "_", "_"], unseated: "Ari~ Ada"), "Ari", "Bo")
  expect after_seating_everyone(baby_last) == ["Bo _ _", "_", "Ada"]
}

test "a latecomer who would take the baby isn't seated within earshot of the baby's feud" {
  var wedding = with_feud(sketch(["Bo", "Ada Ali-", "Amy"], unseated: "Ari~"), "Ari", "Bo")
  wedding.plan.unseat(id_of(wedding, "Ada"))
  expect parties.whereabouts(wedding.plan, id_of(wedding, "Ari")) == table_named(wedding, "Ash")
  expect seat_everyone(wedding) is none
}

test "a top table is left for the couple to fill" {
  var wedding = sketch(["Ada1 _ _"], unseated: "Abe Bo1")
  oak = table_named(wedding, "Oak")
  wedding.plan.change_table(oak, tables.Table { ..wedding.plan.tables[oak], shape: :top })
  expect after_seating_everyone(wedding) == ["Ada Abe _"]
}

test "a latecomer who would take the baby from a top table waits, and others are still seated" {
  var wedding = with_top_table(sketch(["Ada Ali- _", "Amy"], unseated: "Ari~ Bo"), "Elm")
  wedding.plan.unseat(id_of(wedding, "Ada"))
  expect after_seating_everyone(wedding) == ["Bo Ali _", "Amy"]
}

test "Seat all doesn't divide a household further than when that was waved away" {
  var wedding = sketch(["Ada Abe _ _", "Al Amy"])
  waving.wave_away(edit wedding, concerns.outstanding(wedding)[0])
  wedding.plan.unseat(id_of(wedding, "Al"))
  expect after_seating_everyone(wedding) == ["Ada Abe _ _", "Al Amy"]
}

test "a guest who knows nobody isn't given a table to themselves" {
  expect after_seating_everyone(sketch(["Ada Abe _", "_ _ _"], unseated: "Bo"))
    == ["Ada Abe Bo", "_ _ _"]
}

test "Seat all moves nobody who has a chair, and brings no feud together" (drawn: Drawn) {
  before = drawn.wedding()
  var after = copy before
  after.accept(seat_everyone(before) else return)
  expect before.plan.seats.all((id, seat) => after.plan.seats[id] == seat)

  // A feud within one household can't be helped, since a party is never split.
  for concern in concerns.find(after) {
    :feud(one, other, _) = concern else continue
    expect concerns.find(before).has(concern)
      or before.plan.guests[one].household == before.plan.guests[other].household
  }
}

test "a latecomer joins the adult who has the baby, or else waits while others are seated" {
  for (elm, expected) in [("Abe _", "Bo Ali _ | Abe Ada"), ("Abe", "Bo Ali _ | Abe")] {
    var wedding = sketch(["Ada Ali- _", elm], unseated: "Ari~ Bo")
    wedding.plan.unseat(id_of(wedding, "Ada"))
    expect after_seating_everyone(wedding).join(" | ") == expected
  }
}
