fn names_in(text: Str) -> List<Text> {
  read_lines(text, :attending).map(line => match line.reading {
    :household(members) =>
      members.map(it => "{it.first_name}/{it.last_name}/{it.age.name}").join(" ")
    :unreadable(mistake) => "line {line.number}: {mistake.name}"
  })
}

test "a line is a household, whose members share a last name unless they have their own" {
  expect names_in("Ada & Ben Okafor, Cleo (Child), Dot (baby)\n\n , \nGran")
    == ["Ada/Okafor/adult Ben/Okafor/adult Cleo/Okafor/child Dot/Okafor/baby", "Gran//adult"]
  expect names_in("Mary Jane Li and Eva van der Berg")
    == ["Mary Jane/Li/adult Eva/van der Berg/adult"]
}

test "a row that's pasted from a spreadsheet is one guest" {
  expect names_in("Ada\tOkafor\r\nBo\tLi") == ["Ada/Okafor/adult", "Bo/Li/adult"]
}

test "each household is added apart from the others, with its circles and its reply" {
  var plan = Plan()
  add_households(edit plan, read_lines("Ada, Ben #Old choir # Work\nCy #old CHOIR #", :awaited))
  added = plan.guests.values()
  expect added.map(it => Int(it.household)) == [1, 1, 2]
  expect added.map(it => it.circles.join("+")) == ["Old choir+Work", "Old choir+Work", "Old choir"]
  expect added.all(it => it.reply == :awaited)
}

test "a pasted guest joins a circle that's there, in any capitals, but not a household" {
  var plan = Plan()
  add_households(edit plan, read_lines("Ada Lee #Choir\nBo Lee", :attending))
  add_households(edit plan, read_lines("Cy Lee #CHOIR", :attending))
  [ada, bo, cy] = plan.guests.values() else panic("three guests were added")
  expect cy.knows(ada) and not cy.knows(bo) and cy.circles == ["Choir"]
}

test "any text can be read" (text: Text) { _ = read_lines(text, :attending) }

test "an age counts without a space before it" {
  expect names_in("Ada Okafor, Cleo(child), Dot(Baby)")
    == ["Ada/Okafor/adult Cleo/Okafor/child Dot/Okafor/baby"]
}

test "anything else in brackets, a digit or a plus sign makes its line unreadable" {
  expect names_in("Iris Novak\n\nAda & Ben Okafor, Eli (age 4)\nTom Hill +2\r\nFlat 4")
    == ["Iris/Novak/adult", "line 3: bracket", "line 4: plus_sign", "line 5: digit"]
  expect names_in("Cleo (child).\nCleo child)\nEli ٤")
    == ["line 1: bracket", "line 2: bracket", "line 3: digit"]
}

test "a child with no name isn't quietly left out" {
  expect names_in("Ada Okafor, (child)") == ["line 1: lone_age"]
}

test "one unreadable line keeps the whole list out" {
  var plan = Plan()
  add_households(edit plan, read_lines("Iris Novak\nEli (age 4)\nTom Hill", :attending))
  expect plan.guests.is_empty()
}

test "a plus-one is an adult who is named for the person just before" {
  for typed in ["Ann Lee +1", "Ann Lee+1", "Ann Lee AND GUEST", "Ann Lee plus one"] {
    expect names_in("{typed} #Work") == ["Ann/Lee/adult Guest of Ann/Lee/adult"]
  }

  expect names_in("Gran + guest") == ["Gran//adult Guest of Gran//adult"]
}

test "a plus-one needs a name before it, and nothing of its own after it" {
  expect names_in("+1\nand guest #Work\nPlus One, Ann Lee")
    == ["line 1: lone_plus_one", "line 2: lone_plus_one", "line 3: lone_plus_one"]
  expect names_in("Ann Lee and guest (child)\nAnn Lee +1 Bo\nAnn Lee +12")
    == ["line 1: described_plus_one", "line 2: plus_sign", "line 3: plus_sign"]
}

test "a plus-one after a circle is part of the circle's name" {
  expect read_household("Iris Novak #Choir +1", :attending).map(it => it.circles.join(", "))
    == ["Choir +1"]
}

test "each plus-one counts, even after a no-break space" {
  expect names_in("Ann Lee\u{a0}+1 +1")
    == ["Ann/Lee/adult Guest of Ann/Lee/adult Guest of Ann/Lee/adult"]
}

test "a zero-width space is neither a guest nor a last name" {
  expect names_in("Ada Li \u{200b}\n\u{200b}\nBo Li") == ["Ada/Li/adult", "Bo/Li/adult"]
}

test "Guest is still a good name" {
  expect names_in("Christopher Guest & Jamie") == ["Christopher/Guest/adult Jamie/Guest/adult"]
  expect names_in("Ann & Guest Smith") == ["Ann/Smith/adult Guest/Smith/adult"]
}

test "a suffix ends the last name that it follows, and isn't lent" {
  expect names_in("Robert Hale Jr. & Mary, Tim (child)")
    == ["Robert/Hale Jr./adult Mary/Hale/adult Tim/Hale/child"]
  expect names_in("Robert Hale, Jr.") == ["Robert/Hale Jr./adult"]
}

test "a suffix is never a last name by itself" {
  expect names_in("Robert Hale Sr. +1, Robert Jr. (child)\nAnn SR")
    == ["Robert/Hale Sr./adult Guest of Robert/Hale/adult Robert/Hale Jr./child", "Ann SR//adult"]
}

test "a suffix needs a name before it, and never joins two guests into one" {
  expect names_in("Jr.\n, III\nRobert Hale & Jr.\nAnn Lee, Sr. Maria Lopez")
    == ["line 1: lone_suffix", "line 2: lone_suffix", "line 3: lone_suffix", "line 4: lone_suffix"]
}

// The tests below draw a household, write it in one of the ways that people do, and read it back.

table FirstName | text: Name {
  ann           | "Ann"
  andy          | "Andy"
  ines          | "Inês"
}

table LastName | text: Str {
  missing      | ""
  lee          | "Lee"
  guest        | "Guest"
  van_der_berg | "van der Berg"
}

table Suffix | text: Str {
  junior     | "Jr."
  senior     | "SR"
  second     | "II"
  third      | "iii"
  fourth     | "IV."
}

table Gap | text: Str {
  nothing | ""
  space   | " "
  tab     | "\t"
}

table Separator | text: Str {
  comma         | ", "
  semicolon     | ";"
  ampersand     | " & "
  word          | " and "
}

table PlusOne     | text: Str {
  figure          | " +1"
  tight_figure    | "+1"
  loose_figure    | " + 1"
  after_comma     | ", +1"
  plus_one        | " plus one"
  sign_guest      | " + guest"
  plus_guest      | " Plus Guest"
  ampersand_guest | " & Guest"
  and_guest       | " and guest"
}

data Invitee {
  first: FirstName,
  last: LastName,
  suffix: Suffix?,
  has_comma_before_suffix: Bool,
  age: Age,
  gap: Gap,
  plus_one: PlusOne?,
  is_shouted: Bool,
  separator: Separator,
}

fn Invitee.typed(self) -> Text {
  marker = if @age == :adult { "" } else { "{@gap.text}({@age.name})" }
  extras = marker + (@plus_one?.text else "")
  comma = if @has_comma_before_suffix { "," } else { "" }
  suffix = @suffix.map(it => "{comma} {it.text}") else ""
  "{@first.text} {@last.text}".trim()
    + suffix
    + (if @is_shouted { extras.upper_ascii() } else { extras })
}

fn line_for(invitees: [Invitee]) -> Text {
  var line = ""
  for at, invitee in invitees {
    if at > 0 { line.add(invitee.separator.text) }
    line.add(invitee.typed())
  }

  "{line} #Class of 2009 (Leeds)"
}

fn guests_meant(invitees: [Invitee]) -> List<Guest> {
  var meant = List<Guest>()
  for at, invitee in invitees {
    nearest_first = invitees[at..].list() + invitees[..at].reversed()
    family = nearest_first.first_where(it => it.last != :missing)?.last else LastName.missing
    guest = Guest {
      first_name: invitee.first.text,
      last_name: family.text,
      household: HouseholdId(0),
      age: invitee.age,
      reply: :awaited,
      circles: ["Class of 2009 (Leeds)"],
    }

    meant.push(match invitee.suffix {
      none => guest
      some(suffix) if family == :missing => Guest {
        ..guest,
        first_name: "{guest.first_name} {suffix.text}",
      }
      some(suffix) => Guest { ..guest, last_name: "{family.text} {suffix.text}" }
    })

    if invitee.plus_one is not none {
      meant.push(Guest { ..guest, first_name: "Guest of {invitee.first.text}", age: :adult })
    }
  }

  meant
}

test "a household is read as it was meant, however it's written" (invitees: List<Invitee>) {
  expect read_household(line_for(invitees), :awaited) == guests_meant(invitees)
}

test "capitals never change who is read from a line" (invitees: List<Invitee>, raises: [Bool; 7]) {
  var line = ""
  for at, char in line_for(invitees).char_list() {
    line.add(if raises[at % 7] { "{char}".upper_ascii() } else { "{char}".lower_ascii() })
  }

  expect read_household(line, :awaited).map(in_lowercase)
    == guests_meant(invitees).map(in_lowercase)
}

fn in_lowercase(guest: Guest) -> (Text, Text, Age) {
  (guest.first_name.lower_ascii(), guest.last_name.lower_ascii(), guest.age)
}

test "what can't be seen makes no difference, wherever it stands by itself" (
  invitees: [Invitee; 2],
) {
  line = line_for(invitees)
  for unseen in "\u{ad}\u{200b}\u{200c}\u{200d}\u{200e}\u{202c}\u{2060}\u{3164}\u{feff}".chars {
    hidden = "{unseen} {line.replace(", ", " {unseen} , {unseen} ")} #{unseen}\n{unseen}{unseen}"
    expect read_lines(hidden, :awaited).map(it => it.members()) == [guests_meant(invitees)]
  }
}

test "a joiner that's part of a name is kept" {
  expect names_in("Ali Hasan\u{200c}zadeh") == ["Ali/Hasan\u{200c}zadeh/adult"]
}
