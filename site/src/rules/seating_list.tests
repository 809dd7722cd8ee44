import ./guests { HouseholdId }
import ./sketch { cancel, sketch }

test "the list is in order of last name, whatever the accents, capitals and punctuation" {
  var plan = Plan()
  names = [
    ("Zoe", "Li"), ("Al", "Lin"), ("Sean", "O'Neill"), ("Ada", "Okafor"), ("Gran", ""),
    ("Eva", "de Wit"), ("Luc", "Émond"), ("Amy", "Li"), ("Tom", "Dean"), ("Fay", "Evans"),
  ]

  for (first, last) in names {
    _ = plan.add_guest(Guest { first_name: "{first}", last_name: last, household: HouseholdId(1) })
  }

  list = of(plan)
  expect list.map(it => it.name).join("; ")
    == "Dean, Tom; de Wit, Eva; Émond, Luc; Evans, Fay; Gran; Li, Amy; Li, Zoe; Lin, Al; Okafor, Ada; O'Neill, Sean"
  expect list.map(it => it.initial()).join("") == "DDEEGLLLOO"
}

// The lines of the list, for guests with these first and last names.
fn list_of(names: [(Str, Str)]) -> List<Entry> {
  var plan = Plan()
  for (first, last) in names {
    _ = plan.add_guest(Guest { first_name: "{first}", last_name: last, household: HouseholdId(1) })
  }

  of(plan)
}

test "a Jr. is listed with their family, and any dash or apostrophe is passed over" {
  list = list_of([
    ("Al", "Halliday"), ("Zoe", "Hall"), ("Robert", "Hall Jr."), ("Mary", "Hall"),
    ("Di", "Owen"), ("Sean", "O´Brien"),
  ])

  expect list.map(it => it.name).join("; ")
    == "Hall, Mary; Hall, Zoe; Hall Jr., Robert; Halliday, Al; O´Brien, Sean; Owen, Di"
}

test "the list has babies and the unseated, but nobody who isn't coming" {
  var wedding = sketch(["Bo Cy", "Ada"], unseated: "Ari~ Di")
  cancel(edit wedding, "Cy")
  lines = of(wedding.plan).map(it => "{it.name} {it.table else "-"} {it.is_on_lap}")
  expect lines == ["Ada Elm false", "Ari Elm true", "Bo Oak false", "Di - false"]
}

type Stem = Int where 0 <= it <= 5
type Mark = Int where 0 <= it <= 11

// Each is in alphabetical order, and some begin others, so that what follows a name could matter.
const last_names: List<Text> = ["Hall", "Halla", "Hallz", "Ii", "Li", "Lin"]
const first_names: List<Text> = ["Al", "Ala", "Alz", "Bo", "Jo", "Zoe"]
const endings: List<Text> = ["", " II", " iii", ", IV", " Jr.", " SR"]

const marks: List<Text> = ["", "'", "’", "´", "\"", "-", "–", ".", "?", " ", "\u{a0}", "\u{200b}"]

data Spelling { last: Stem, first: Stem, before: Mark, within: Mark, ending: Stem }

fn Spelling.rank(self) -> (Stem, Stem, Stem) { (@last, @ending, @first) }

fn Spelling.last_name(self) -> Text {
  name = last_names[@last]
  "{marks[@before]}{name[..1]}{marks[@within]}{name[1..]}{endings[@ending]}"
}

test "only the letters of a name decide where it's listed" (spellings: [Spelling; 8]) {
  written = spellings.map(it => (copy first_names[it.first], it.last_name()))
  list = list_of(written.map(((first, last)) => (first[..], last[..])))
  listed = list.map(line => spellings[Int(line.guest) - 1])
  expect listed.map(it => it.rank()) == spellings.map(it => it.rank()).sorted()
  expect list.map(it => it.initial()) == listed.map(it => Text(last_names[it.last][..1]))
}
