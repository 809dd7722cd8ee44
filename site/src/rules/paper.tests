import ./guests { HouseholdId }
import ./sketch { cancel, id_of, sketch, table_named }
import ./tables { Seat, Table }

const noon = Moment.from_seconds(43_200)

fn words(batch: [Card]) -> List<Text> { batch.map(card => "{card.name} at {card.table}") }

test "the list is in order of last name, whatever the accents, capitals and punctuation" {
  var plan = Plan()
  names = [
    ("Zoe", "Li"), ("Al", "Lin"), ("Sean", "O'Neill"), ("Ada", "Okafor"), ("Gran", ""),
    ("Eva", "de Wit"), ("Luc", "Émond"), ("Amy", "Li"), ("Tom", "Dean"), ("Fay", "Evans"),
  ]

  for (first, last) in names {
    _ = plan.add_guest(Guest { first_name: "{first}", last_name: last, household: HouseholdId(1) })
  }

  list = seating_list(plan)
  expect list.map(it => it.name).join("; ")
    == "Dean, Tom; de Wit, Eva; Émond, Luc; Evans, Fay; Gran; Li, Amy; Li, Zoe; Lin, Al; Okafor, Ada; O'Neill, Sean"
  expect list.map(it => it.initial()).join("") == "DDEEGLLLOO"
}

// The lines of the list, for guests with these first and last names.
fn list_of(names: [(Str, Str)]) -> List<Entry> {
  var plan = Plan()
  for (first, last) in names {
    _ = plan.add_guest(Guest { first_name: "{first}", last_name: last, household: HouseholdId(1) })
  }

  seating_list(plan)
}

test "a Jr. is listed with their family, and any dash or apostrophe is passed over" {
  list = list_of([
    ("Al", "Halliday"), ("Zoe", "Hall"), ("Robert", "Hall Jr."), ("Mary", "Hall"),
    ("Di", "Owen"), ("Sean", "O´Brien"),
  ])

  expect list.map(it => it.name).join("; ")
    == "Hall, Mary; Hall, Zoe; Hall Jr., Robert; Halliday, Al; O´Brien, Sean; Owen, Di"
}

test "the list has babies and the unseated, but nobody who isn't coming" {
  var wedding = sketch(["Bo Cy", "Ada"], unseated: "Ari~ Di")
  cancel(edit wedding, "Cy")
  lines = seating_list(wedding.plan).map(it => "{it.name} {it.table else "-"} {it.is_on_lap}")
  expect lines == ["Ada Elm false", "Ari Elm true", "Bo Oak false", "Di - false"]
  expect words(cards(wedding.plan)) == ["Bo at Oak", "Ada at Elm"]
}

test "only a new name or a new table means a new card" {
  var wedding = sketch(["Ada Bo Cy Di _", "Eve _"]), printed = Printed {}
  (oak, elm) = (table_named(wedding, "Oak"), table_named(wedding, "Elm"))
  printed.add(cards(wedding.plan), noon)
  wedding.plan.sit(id_of(wedding, "Ada"), Seat { table: oak, chair: 4 })
  expect changed_cards(wedding.plan, printed) == []

  wedding.plan.sit(id_of(wedding, "Bo"), Seat { table: elm, chair: 1 })
  cancel(edit wedding, "Cy")
  di = id_of(wedding, "Di")
  wedding.change_guest(di, Guest { ..wedding.plan.guests[di], first_name: "Diana" })
  expect words(changed_cards(wedding.plan, printed)) == ["Diana at Oak", "Bo at Elm"]
  expect words(outdated_cards(wedding.plan, printed)) == ["Bo at Oak", "Cy at Oak", "Di at Oak"]

  printed.add(changed_cards(wedding.plan, printed), noon)
  wedding.plan.change_table(elm, Table { ..wedding.plan.tables[elm], name: "Larch" })
  expect words(changed_cards(wedding.plan, printed)) == ["Eve at Larch", "Bo at Larch"]
}

test "a guest who moves back needs a card again, if theirs was replaced meanwhile" {
  var wedding = sketch(["Ada", "_"]), printed = Printed {}
  ada = id_of(wedding, "Ada")
  for table in ["Oak", "Elm", "Oak"] {
    wedding.plan.sit(ada, Seat { table: table_named(wedding, table), chair: 0 })
    expect words(changed_cards(wedding.plan, printed)) == ["Ada at {table}"]
    printed.add(changed_cards(wedding.plan, printed), noon)
  }

  expect words(outdated_cards(wedding.plan, printed)) == ["Ada at Elm"]
  printed.throw_away_outdated(wedding.plan, noon)
  expect outdated_cards(wedding.plan, printed) == [] and changed_cards(wedding.plan, printed) == []
}

test "a record that's changed is newer than it was, even by a clock that's behind" {
  plan = sketch(["Ada"]).plan
  var printed = Printed {}
  printed.add(cards(plan), noon)
  earlier = copy printed
  printed.throw_away_outdated(Plan(), noon - 1h)
  expect printed.is_newer_than(earlier) and not earlier.is_newer_than(printed)
}

type Stem = Int where 0 <= it <= 5
type Mark = Int where 0 <= it <= 11

// Each is in alphabetical order, and some begin others, so that what follows a name could matter.
const last_names: List<Text> = ["Hall", "Halla", "Hallz", "Ii", "Li", "Lin"]
const first_names: List<Text> = ["Al", "Ala", "Alz", "Bo", "Jo", "Zoe"]
const endings: List<Text> = ["", " II", " iii", ", IV", " Jr.", " SR"]

const marks: List<Text> = ["", "'", "’", "´", "\"", "-", "–", ".", "?", " ", "\u{a0}", "\u{200b}"]

data Spelling { last: Stem, first: Stem, before: Mark, within: Mark, ending: Stem }

fn Spelling.rank(self) -> (Stem, Stem, Stem) { (@last, @ending, @first) }

fn Spelling.last_name(self) -> Text {
  name = last_names[@last]
  "{marks[@before]}{name[..1]}{marks[@within]}{name[1..]}{endings[@ending]}"
}

test "only the letters of a name decide where it's listed" (spellings: [Spelling; 8]) {
  written = spellings.map(it => (copy first_names[it.first], it.last_name()))
  list = list_of(written.map(((first, last)) => (first[..], last[..])))
  listed = list.map(line => spellings[Int(line.guest) - 1])
  expect listed.map(it => it.rank()) == spellings.map(it => it.rank()).sorted()
  expect list.map(it => it.initial()) == listed.map(it => Text(last_names[it.last][..1]))
}
