// Who is invited, and what to call them.
import json { Json }
import ./dishes { DishId }

pub type GuestId = distinct Int

// A household is the party that arrives and sits together. It's just the guests who share this id.
pub type HouseholdId = distinct Int

pub type Name = Text where not it.is_blank(), "can't be blank"

pub table Age | label: Str {
  adult       | "Adult"
  child       | "Child"
  baby        | "Baby on a lap"
}

pub table Reply | label: Str {
  attending     | "Coming"
  awaited       | "No reply yet"
  declined      | "Can't come"
}

pub data Guest is Json {
  first_name: Name,
  last_name: Text = "",
  household: HouseholdId,
  age: Age = :adult,
  reply: Reply = :attending,
  circles: List<Text> = [],  // Everyone in a circle, such as "Choir", knows everyone else in it.
  lap: GuestId? = none,      // The adult who would rather hold this baby.
  dish: DishId? = none,
  dietary_note: Text = "",
}

pub fn Guest.needs_chair(self) -> Bool { @reply == :attending and @age != :baby }

pub fn Guest.knows(self, other: Guest) -> Bool {
  claim result == (@household == other.household or any one in @circles { other.circles.has(one) })

  @household == other.household or @circles.any(circle => other.circles.has(circle))
}

pub fn Guest.full_name(self) -> Text {
  if @last_name.is_empty() { @first_name } else { "{@first_name} {@last_name}" }
}

const suffixes: List<Text> = ["jr", "sr", "ii", "iii", "iv"]

pub fn is_suffix(word: Str) -> Bool { suffixes.has(word.trim_suffix(".").lower_ascii()) }

// Joins words as a sentence would, as in "Ann, Bo and Cy".
pub fn in_words(items: [Text]) -> Text {
  if items.size < 2 { return items.join("") }
  "{items[..items.size - 1].join(", ")} and {items[items.size - 1]}"
}

// A short name for some guests of one household, such as "Ada & Ben Okafor" or "the Okafor family".
pub fn party_name(members: [Guest]) -> Text {
  match members {
    [] => "nobody"
    [only] => only.full_name()
    [one, other] if one.last_name == other.last_name => "{one.first_name} & {other.full_name()}"
    [one, other] => "{one.full_name()} & {other.full_name()}"
    [first, ..] if members.all(it => it.last_name == first.last_name and it.last_name != "") =>
      "the {first.last_name} family"
    [first, ..] => "{first.full_name()}'s party"
  }
}
