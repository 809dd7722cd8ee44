import ./sketch { id_of, rows_of, sketch, table_named }
import ./wedding { Wedding }

// Seats the named guests at Oak, and draws the result.
fn seat(
  take wedding: Wedding,
  names: Str,
  start: Int? = none,
  neighbors: Neighbors = :stay,
) -> List<Text> {
  movers = names.words().list().map(name => id_of(wedding, name))
  oak = table_named(wedding, "Oak")
  seat_together(edit wedding.plan, movers, oak, start: start, neighbors: neighbors)
  rows_of(wedding.plan)
}

fn resize(row: Str, chairs: ChairCount) -> List<Text> {
  var wedding = sketch([row])
  oak = table_named(wedding, "Oak")
  change_table(edit wedding.plan, oak, Table { ..wedding.plan.tables[oak], chairs })
  rows_of(wedding.plan)
}

test "a party takes chairs that are side by side, even round the end of the numbering" {
  expect seat(sketch(["Bo _ Cy _ _"], unseated: "Ada Abe"), "Ada Abe") == ["Bo _ Cy Ada Abe"]
  expect seat(sketch(["_ Bo _ Cy _"], unseated: "Ada Abe"), "Ada Abe") == ["Abe Bo _ Cy Ada"]
}

test "a party that's dropped on a chair starts there, and goes whichever way has room" {
  wedding = sketch(["_ _ _ Bo _"], unseated: "Ada Abe")
  expect seat(wedding, "Ada Abe", start: 2) == ["_ Abe Ada Bo _"]
}

test "a latecomer sits by their partner" {
  expect seat(sketch(["_ Bo _ Cy Ada _"], unseated: "Abe"), "Abe") == ["_ Bo _ Cy Ada Abe"]
}

test "neighbors shift along only if they may, and never if they're pinned" {
  wedding = sketch(["Ada Bo _ Cy Cal"], unseated: "Abe")
  expect seat(wedding, "Ada Abe") == ["Ada Bo Abe Cy Cal"]
  expect seat(wedding, "Ada Abe", neighbors: :may_shift) == ["Ada Abe Bo Cy Cal"]
  pinned = sketch(["Ada Bo! _ Cy Cal"], unseated: "Abe")
  expect seat(pinned, "Ada Abe", neighbors: :may_shift) == ["Abe Bo Cal Cy Ada"]
}

test "a party that doesn't fit is refused whole" {
  wedding = sketch(["Bo _", "Ada Abe"])
  expect seat(wedding, "Ada Abe") fails Refusal.too_few_chairs(_, 1, 2)
}

test "a pinned member stays behind when their party is moved" {
  expect seat(sketch(["Bo _", "Ada! Abe"]), "Ada Abe") == ["Bo Abe", "Ada _"]
  expect seat(sketch(["Bo _", "Ada! Abe"]), "Ada") fails Refusal.pinned(_)
}

test "a table that shrinks loses its empty chairs first" {
  expect resize("Ada _ Bo _ Cy Cal", 4) == ["Ada Bo Cy Cal"]
  expect resize("_ Ada! Bo Cy", 3) == ["Bo Ada Cy"]
  expect resize("Ada Bo Cy", 2) == ["Ada Bo"]
  expect resize("_ Ada Bo!", 2) fails Refusal.pinned(_)
}

test "nobody moves when a table loses only the empty chairs at its end" {
  expect resize("Ada _ Bo _", 3) == ["Ada _ Bo"]
}

fn drop_on(take wedding: Wedding, names: Str, chair: Int) -> List<Text> {
  movers = names.words().list().map(name => id_of(wedding, name))
  drop(edit wedding.plan, movers, :chair(Seat { table: table_named(wedding, "Oak"), chair }))
  rows_of(wedding.plan)
}

test "one guest trades places with a chair's occupant, but a party displaces nobody" {
  wedding = sketch(["Bo _ _", "Ada Abe"])
  expect drop_on(wedding, "Ada", 0) == ["Ada _ _", "Bo Abe"]
  expect drop_on(wedding, "Ada Abe", 0) == ["Bo Ada Abe", "_ _"]
}

test "a party that's put back where it was stays as it was" {
  expect drop_on(sketch(["Amy Abe Ada _"]), "Abe Ada Amy", 1) == ["Amy Abe Ada _"]
}

test "a household that's pinned at two tables goes to neither, and the one in the way is named" {
  var wedding = sketch(["Ada! Abe _", "Amy! _"])
  (ada, amy, abe) = (id_of(wedding, "Ada"), id_of(wedding, "Amy"), id_of(wedding, "Abe"))
  household = wedding.plan.guests[abe].household
  for (table, in_the_way) in [("Oak", amy), ("Elm", ada)] {
    spot = Spot.table(table_named(wedding, table))
    expect drop_household(edit wedding.plan, household, [abe], spot) fails Refusal.pinned_housemate(
      in_the_way
    )
  }
}

table Sitter   | word: Str {
  nobody       | "_"
  guest        | "Bo"
  pinned_guest | "Cy!"
  mover        | "Ada"
}

// Every table of five that these sitters can make.
fn every_row(sitters: [Sitter]) -> List<Text> {
  var rows: List<Text> = [""]
  for _ in 0..5 {
    rows = rows.flat_map(row => sitters.map(sitter => "{row} {sitter.word}"))
  }

  rows
}

// This is the number that the table's form warns of.
test "a smaller table unseats only as many as it has no chairs for" {
  for row in every_row([:nobody, :guest, :pinned_guest]) {
    wedding = sketch([row])
    (before, oak) = (wedding.plan, table_named(wedding, "Oak"))
    for chairs in 1..=5 {
      var plan = copy before
      smaller = Table { ..before.tables[oak], chairs }
      if before.pinned.any(id => before.seats[id].chair >= chairs) {
        expect change_table(edit plan, oak, smaller) fails Refusal.pinned(_)
      } else {
        change_table(edit plan, oak, smaller)
        expect plan.seats.size == min(before.seats.size, chairs)
      }
    }
  }
}

test "a party's first member gets the empty chair that was chosen, whoever else is there" {
  for row in every_row([:nobody, :pinned_guest, :mover]) {
    wedding = sketch([row, "Abe"], unseated: "Amy")
    abe = id_of(wedding, "Abe")
    party = [abe]
      + parties.party(wedding.plan, wedding.plan.guests[abe].household).filter(id => id != abe)
    words = row.words().list()
    for chair, word in words {
      if word != "_" or words.count(it => it == "_") < 2 { continue }
      var plan = copy wedding.plan
      chosen = Seat { table: table_named(wedding, "Oak"), chair }
      drop(edit plan, party, :chair(chosen))
      expect plan.seats[abe] == chosen
    }
  }
}
