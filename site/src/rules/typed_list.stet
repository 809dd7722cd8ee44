// Reads a guest list that has been typed or pasted, with a household on each line:
//
//     Ada & Ben Okafor, Cleo (child), Dot (baby) #Choir #Neighbors
import unicode
import ./circles
import ./guests { Age, Guest, HouseholdId, Name, Reply }
import ./plan { Plan }

// A last name begins at the first of these words, as in "Eva van der Berg".
const particles: List<Text> = [
  "al", "bin", "da", "de", "del", "della", "di", "du", "el", "la", "le", "van", "von",
]

// Why a line can't be read without guessing.
pub type Mistake = bracket | plus_sign | digit | lone_age

// The guests all have the household 0, until they're added to a plan.
pub type Reading = household(List<Guest>) | unreadable(Mistake)

pub data Line { key number: Int, text: Text, reading: Reading }

// A line with nobody on it is left out, but still counts in the numbering.
pub fn read_lines(text: Str, reply: Reply) -> List<Line> {
  var lines = List<Line>()
  for at, line in text.lines() {
    reading = Reading.household(read_household(line, reply)) catch mistake { :unreadable(mistake) }
    if reading != :household([]) { lines.push(Line { number: at + 1, text: line, reading }) }
  }

  lines
}

pub fn Line.members(self) -> List<Guest> {
  if @reading is :household(members) { members } else { [] }
}

pub fn Line.is_unreadable(self) -> Bool { @reading is :unreadable(_) }

// Adds nobody while a line is unreadable.
pub fn add_households(edit plan: Plan, lines: [Line]) {
  if lines.any(line => line.is_unreadable()) { return }
  for line in lines {
    household = plan.unused_household()
    for guest in line.members() {
      _ = plan.add_guest(Guest {
        ..guest,
        household,
        circles: circles.spelled_as_before(plan, guest.circles),
      })
    }
  }
}

fn read_household(line: Str, reply: Reply) -> List<Guest> {
  // A note or a count is never passed off as part of a name.
  claim if succeeds {
    every guest in result {
      every char in guest.full_name().char_list() {
        char is not '(' | ')' | '+' and not unicode.is_digit(char)
      }
    }
  }

  (people, tags) = line.cut('#')
  in_circles =
    (tags else "").split('#').list().map(tag => unicode.trim(tag)).filter(tag => not tag.is_empty())
  separated = people.replace("&", ",").replace(" and ", ",").replace(";", ",")
  var members = separated.split(',').list().filter_map(person => read_person(person))

  // In "Ada & Ben Okafor, Cleo", a missing last name is the next one given, or else the one before.
  last_names = members.map(guest => copy guest.last_name)
  for at, edit guest in members {
    guest.last_name = last_names[at..].first_where(name => name != "")
      else last_names.last_where(name => name != "")
      else ""
    guest.circles = in_circles.map(tag => Text(tag))
    guest.reply = reply
  }

  for guest in members { check_name(guest.full_name()) }
  members
}

fn check_name(name: Str) {
  chars = name.char_list()
  if chars.any(char => char is '(' | ')') { fail Mistake.bracket }
  if chars.has('+') { fail Mistake.plus_sign }
  if chars.any(unicode.is_digit) { fail Mistake.digit }
}

fn read_person(text: Str) -> Guest? {
  var age = Age.adult, words = List<Text>()
  for word in unicode.trim(text).replace("(", " (").words() {
    match word.lower_ascii() {
      "(child)" => age = :child
      "(baby)" => age = :baby
      else => words.push(word)
    }
  }

  if words.is_empty() and age != :adult { fail Mistake.lone_age }
  if words.is_empty() { return none }
  particle = words[1..].find_where(word => particles.has(word.lower_ascii()))
  last_begins = max(1, if particle is some(at) { at + 1 } else { words.size - 1 })
  Guest {
    first_name: try Name.of(words[..last_begins].join(" ")),
    last_name: words[last_begins..].join(" "),
    household: HouseholdId(0),
    age,
  }
}
