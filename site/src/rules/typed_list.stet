// Reads a guest list that has been typed or pasted, with a household on each line:
//
//     Ada & Ben Okafor, Cleo (child), Dot (baby) #Choir #Neighbors
//     Ann Lee +1
import unicode
import ./circles
import ./guests { Age, Guest, HouseholdId, Name, Reply, is_suffix }
import ./plan { Plan }

// A last name begins at the first of these words, as in "Eva van der Berg".
const particles: List<Text> = [
  "al", "bin", "da", "de", "del", "della", "di", "du", "el", "la", "le", "van", "von",
]

const separators: List<Text> = [",", ";", "&", "and"]

// Each is two words, since a sign is a word by itself, even in "Lee+1".
const plus_ones: List<Text> = ["+ 1", "plus one", "+ guest", "plus guest", "& guest", "and guest"]

// Why a line can't be read without guessing.
pub type Mistake =
  | bracket
  | plus_sign
  | digit
  | lone_age
  | lone_suffix
  | lone_plus_one
  | described_plus_one

// The guests all have the household 0, until they're added to a plan.
pub type Reading = household(List<Guest>) | unreadable(Mistake)

pub data Line { key number: Int, text: Text, reading: Reading }

// A line with nobody on it is left out, but still counts in the numbering.
pub fn read_lines(text: Str, reply: Reply) -> List<Line> {
  var lines = List<Line>()
  for at, line in text.lines() {
    reading = Reading.household(read_household(line, reply)) catch mistake { :unreadable(mistake) }
    if reading != :household([]) { lines.push(Line { number: at + 1, text: line, reading }) }
  }

  lines
}

pub fn Line.members(self) -> List<Guest> {
  if @reading is :household(members) { members } else { [] }
}

pub fn Line.is_unreadable(self) -> Bool { @reading is :unreadable(_) }

pub fn add_households(edit plan: Plan, lines: [Line]) {
  spec is_refused = any line in lines { line.reading is :unreadable(_) }
  claim if is_refused { identical(plan, old plan) }

  // Otherwise exactly the guests on the lines are added, and those who were there stay as they are.
  claim if not is_refused { roster(plan) == roster(old plan) + roster_of(lines) }
  claim every id, guest in (old plan).guests { plan.guests.get(id) == guest }
  claim identical(plan.seats, (old plan).seats)

  // Each line is a household of its own, and each of its guests is in just the line's circles.
  claim if not is_refused {
    are_grouped_as_listed(plan.guests.values(), (old plan).guests.size, listed(lines))
  }

  if lines.any(line => line.is_unreadable()) { return }
  for done, line in lines {
    invariant roster(plan) == roster(old plan) + roster_of(lines[..done])
    invariant are_grouped_as_listed(
      plan.guests.values(),
      (old plan).guests.size,
      listed(lines[..done]),
    )

    add_household(edit plan, line.members())
  }
}

fn add_household(edit plan: Plan, members: [Guest]) {
  spec before = (old plan).guests.values()
  claim roster(plan) == roster(old plan) + members.map(particulars)
  claim every id, guest in (old plan).guests { plan.guests.get(id) == guest }
  claim identical(plan.seats, (old plan).seats)
  claim gains_household(before, plan.guests.values(), members, (old plan).unused_household())

  household = plan.unused_household()
  for done, guest in members {
    invariant roster(plan) == roster(old plan) + members[..done].map(particulars)
    invariant gains_household(before, plan.guests.values(), members[..done], household)

    _ = plan.add_guest(Guest {
      ..guest,
      household,
      circles: circles.spelled_as_before(plan, guest.circles),
    })
  }
}

spec fn gains_household(
  before: [Guest],
  after: [Guest],
  members: [Guest],
  household: HouseholdId,
) -> Bool {
  after.size == before.size + members.size
    and (every at in 0..before.size {
      identical(after[at], before[at]) and before[at].household != household
    })
    and every at in before.size..after.size {
      after[at].household == household
        and circles.are_as_typed(after[at].circles, members[at - before.size].circles)
    }
}

// A guest as they were read, and the position of their line in the list.
spec data Listed { line: Int, guest: Guest }

spec fn listed(lines: [Line]) -> [Listed] {
  claim every it in result { it.line < lines.size }

  last = lines.last() else return []
  earlier = listed(lines[..lines.size - 1])
  :household(members) = last.reading else return earlier
  earlier + members.map(guest => Listed { line: lines.size - 1, guest })
}

// The guests from `first` on are the listed ones. Each shares a household with those on their own
// line, and with nobody else.
spec fn are_grouped_as_listed(all: [Guest], first: Int, list: [Listed]) -> Bool {
  first >= 0 and all.size == first + list.size and every at in first..all.size {
    circles.are_as_typed(all[at].circles, list[at - first].guest.circles)
      and every earlier in 0..at {
        (all[earlier].household == all[at].household)
          == (earlier >= first and list[earlier - first].line == list[at - first].line)
      }
  }
}

spec fn roster(plan: Plan) -> [Particulars] { plan.guests.values().map(particulars) }

spec fn roster_of(lines: [Line]) -> [Particulars] {
  lines.flat_map(line => match line.reading {
    :household(members) => members.map(particulars)
    :unreadable(_) => []
  })
}

// It leaves out the household's id and the circles' spelling, which depend on the plan.
type Particulars = (Text, Text, Age, Reply)

spec fn particulars(guest: Guest) -> Particulars {
  (guest.first_name, guest.last_name, guest.age, guest.reply)
}

fn read_household(line: Str, reply: Reply) -> List<Guest> {
  // A note or a count is never passed off as part of a name.
  claim if succeeds {
    every guest in result {
      every char in guest.full_name().char_list() {
        char is not '(' | ')' | '+' and not unicode.is_digit(char)
      }
    }
  }

  (names, tags) = line.cut('#')
  in_circles = (tags else "").split('#').list().map(tag => unicode.trim(tag)).filter(can_be_seen)
  people = read_people(names)

  // In "Ada & Ben Okafor, Cleo", a missing last name is the next one given, or else the one before.
  last_names = people.map(person => copy person.last_name)
  var members = List<Guest>()
  for at, person in people {
    guest = Guest {
      first_name: person.first_name,
      last_name: last_names[at..].first_where(name => name != "")
        else last_names.last_where(name => name != "")
        else "",
      household: HouseholdId(0),
      age: person.age,
      reply,
      circles: in_circles.map(tag => Text(tag)),
    }

    members.push(with_suffix(guest, person.suffix))
    for _ in 0..person.plus_ones {
      members.push(Guest { ..guest, first_name: "Guest of {person.first_name}", age: :adult })
    }
  }

  for guest in members { check_name(guest.full_name()) }
  members
}

// With no last name to end, it ends the first, so that "Robert Jr." isn't listed under J.
fn with_suffix(guest: Guest, suffix: Str) -> Guest {
  if suffix == "" { return guest }
  if guest.last_name == "" {
    return Guest { ..guest, first_name: "{guest.first_name} {suffix}" }
  }

  Guest { ..guest, last_name: "{guest.last_name} {suffix}" }
}

fn check_name(name: Str) {
  chars = name.char_list()
  if chars.any(char => char is '(' | ')') { fail Mistake.bracket }
  if chars.has('+') { fail Mistake.plus_sign }
  if chars.any(unicode.is_digit) { fail Mistake.digit }
}

// Someone who is named on a line, with only the last name that was typed for them.
data Person { first_name: Name, last_name: Text, suffix: Text, age: Age, plus_ones: Int = 0 }

fn read_people(text: Str) -> List<Person> {
  var people = List<Person>()
  for part in parts_of(text) {
    if part.is_plus_one {
      if people.is_empty() { fail Mistake.lone_plus_one }
      if not part.words.is_empty() { fail Mistake.described_plus_one }
      people[people.size - 1].plus_ones += 1
    } else if not part.words.is_empty() {
      people.push(read_person(part.words))
    }
  }

  people
}

// The words that follow a separator or a plus-one, up to the next.
data Part { is_plus_one: Bool = false, words: List<Text> = [] }

fn parts_of(text: Str) -> List<Part> {
  words = words_in(text)
  var parts: List<Part> = [Part {}], at = 0
  while at < words.size {
    if begins_with_plus_one(words[at..]) and not begins_with_name(words[at + 2..]) {
      parts.push(Part { is_plus_one: true })
      at += 1
    } else if is_separator(words[at]) {
      if not begins_with_comma_and_suffix(words[at..]) { parts.push(Part {}) }
    } else {
      parts[parts.size - 1].words.push(words[at])
    }

    at += 1
  }

  parts
}

fn words_in(text: Str) -> List<Text> {
  var spaced = text.replace("(", " (")
  for sign in [",", ";", "&", "+"] { spaced = spaced.replace(sign, " {sign} ") }
  unicode.words(spaced).filter(can_be_seen).map(word => Text(word))
}

// Text from a web page or a chat often has zero-width spaces and the like.
fn can_be_seen(text: Str) -> Bool {
  unicode.words(text).any(word => not word.char_list().all(unicode.is_default_ignorable))
}

fn is_separator(word: Str) -> Bool { separators.has(word.lower_ascii()) }

fn begins_with_plus_one(words: [Text]) -> Bool {
  words.size >= 2 and plus_ones.has(words[..2].join(" ").lower_ascii())
}

// The comma in "Robert Hale, Jr." doesn't begin another guest, but that in "Ann, Sr. Maria" does.
fn begins_with_comma_and_suffix(words: [Text]) -> Bool {
  words.size >= 2 and words[0] == "," and is_suffix(words[1]) and not begins_with_name(words[2..])
}

fn begins_with_name(words: [Text]) -> Bool {
  word = words.first() else return false
  if is_separator(word) or begins_with_plus_one(words) { return false }
  age_marked_by(word) is none and not is_suffix(word)
}

fn age_marked_by(word: Str) -> Age? {
  match word.lower_ascii() {
    "(child)" => Age.child
    "(baby)" => Age.baby
    else => none
  }
}

fn read_person(typed: [Text]) -> Person {
  age = typed.filter_map(word => age_marked_by(word)).last() else Age.adult
  whole_name = typed.filter(word => age_marked_by(word) is none)
  if whole_name.is_empty() { fail Mistake.lone_age }
  if is_suffix(whole_name[0]) { fail Mistake.lone_suffix }

  var words = copy whole_name
  while is_suffix(words[words.size - 1]) { _ = words.pop() }
  particle = words[1..].find_where(word => particles.has(word.lower_ascii()))
  last_begins = max(1, if particle is some(at) { at + 1 } else { words.size - 1 })
  Person {
    first_name: Name.of(words[..last_begins].join(" ")) else panic("a word is never blank"),
    last_name: words[last_begins..].join(" "),
    suffix: whole_name[words.size..].join(" "),
    age,
  }
}
