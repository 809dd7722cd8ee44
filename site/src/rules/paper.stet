// What gets printed for the guests. It's all worked out from a Plan, which holds no feuds.
import json { Json }
import text_search
import unicode
import extra/text_order
import ./guests { Guest, GuestId, is_suffix }
import ./parties
import ./plan { Plan }

// One line of the seating list. `table` is none for a guest who is unseated.
pub data Entry { key guest: GuestId, name: Text, sort_key: Text, table: Text?, is_on_lap: Bool }

// A place card names only the table, so shifting along by a chair doesn't spoil it.
pub data Card is Json { key guest: GuestId, name: Text, table: Text, dish: Text? = none }

// Everyone who is coming, by last name and then by first.
pub fn seating_list(plan: Plan) -> List<Entry> {
  claim is_permutation(
    result.map(line => line.guest),
    plan.guests.keys().filter(id => plan.guests[id].reply == :attending),
  )
  claim every line in result { is_true_line(plan, line) }
  claim every i in 1..result.size { result[i - 1].sort_key <= result[i].sort_key }
  claim every id in attending(plan) { entry(plan, id) returns _ }

  entries = attending(plan).map(id => entry(plan, id))

  // Without this step, the first claim takes a long search.
  prove entries.map(line => line.guest) == attending(plan)
  in_order(entries)
}

fn in_order(take entries: List<Entry>) -> List<Entry> {
  claim is_permutation(result.map(line => line.guest), (old entries).map(line => line.guest))

  entries.sort_by(it => it.sort_key[..])
  entries
}

// A line bears its guest's name, and the table where they have a chair or a lap, if there's one.
spec fn is_true_line(plan: Plan, line: Entry) -> Bool {
  guest = plan.guests.get(line.guest) else return false
  table = parties.whereabouts(plan, line.guest)
  parties.is_found_at(plan, line.guest, table)
    and (match table {
      some(id) => line.table == some(plan.tables[id].name)
      none => line.table is none
    })
    and line.name
      == (if guest.last_name == "" {
        guest.first_name
      } else {
        guest.last_name + ", " + guest.first_name
      })
    and line.sort_key == sort_key(guest)
    and line.is_on_lap == (guest.age == :baby)
}

fn attending(plan: Plan) -> List<GuestId> {
  claim every id, guest in plan.guests { result.has(id) == (guest.reply == :attending) }

  plan.guests.keys().filter(id => plan.guests[id].reply == :attending)
}

fn entry(plan: Plan, id: GuestId) -> Entry {
  // Nobody who has a chair is sent to the wrong table.
  claim if plan.seats.get(id) is some(seat) { result.table == some(plan.tables[seat.table].name) }
  claim result.guest == id and is_true_line(plan, result)

  // Nor is anyone told that they have a place, if they have neither a chair nor a lap.
  claim if not plan.seats.has(id) and plan.guests[id].age != :baby { result.table is none }

  guest = plan.guests[id]
  Entry {
    guest: id,
    name: listed_name(guest),
    sort_key: sort_key(guest),
    table: parties.whereabouts(plan, id).map(table => copy plan.tables[table].name),
    is_on_lap: guest.age == :baby,
  }
}

fn listed_name(guest: Guest) -> Text {
  if guest.last_name.is_empty() {
    guest.first_name
  } else {
    "{guest.last_name}, {guest.first_name}"
  }
}

// A comma comes before any letter, so Hall Jr. is after the other Halls, and before Halliday.
pub fn sort_key(guest: Guest) -> Text {
  names = [copy guest.last_name, copy guest.first_name].filter(name => letters_of(name) != "")
  text_order.sort_key(names.map(name => letters_and_suffix(name)).join(","))
}

fn letters_and_suffix(name: Str) -> Text {
  words = unicode.words(name)
  suffix_begins = (words.find_last_where(word => not is_suffix(word)) else 0) + 1
  "{letters_of(words[..suffix_begins].join(""))},{letters_of(words[suffix_begins..].join(""))}"
}

// The letter that an entry is listed under.
pub fn Entry.initial(self) -> Text {
  for letter in letters_of(@name).chars { return unicode.upper("{letter}") }
  ""
}

// Accents, capitals, spaces and punctuation are passed over, so O'Neill comes after Okafor.
fn letters_of(name: Str) -> Text {
  var letters = ""
  for char in unicode.words(text_search.fold(name)).join("").chars {
    if unicode.is_punctuation_or_symbol(char) or unicode.is_default_ignorable(char) { continue }
    letters.push_char(char)
  }

  letters
}

// A card for every chair that's taken, a table at a time and in the order of the chairs.
pub fn cards(plan: Plan) -> List<Card> {
  claim is_permutation(result.map(card => card.guest), plan.seats.keys())
  claim every card in result { card.table == plan.tables[plan.seats[card.guest].table].name }
  claim every card in result { card.name == name_on_card(plan.guests[card.guest]) }
  claim every card in result {
    match plan.guests[card.guest].dish {
      some(id) => card.dish == some(plan.menu[id].name)
      none => card.dish is none
    }
  }

  plan.seats.keys()
    .sorted_by(id => (Int(plan.seats[id].table), plan.seats[id].chair))
    .map(id => card_for(plan, id))
}

pub spec fn name_on_card(guest: Guest) -> Str {
  if guest.last_name == "" { guest.first_name } else { guest.first_name + " " + guest.last_name }
}

fn card_for(plan: Plan, id: GuestId) -> Card {
  Card {
    guest: id,
    name: plan.guests[id].full_name(),
    table: plan.tables[plan.seats[id].table].name,
    dish: plan.dish_name(plan.guests[id]),
  }
}

// The cards that exist on paper. Once a card has been replaced it never counts again, even if its
// guest moves back, since it may be in the bin by then.
pub data Printed is Json {
  latest: List<Card> = [],
  replaced: List<Card> = [],
  changed_at: Moment? = none,  // It's none in an older save, and until a card is marked as printed.
}

// A record with nothing ever marked as printed is oldest, and one from an older save is next.
pub fn Printed.is_newer_than(self, other: Printed) -> Bool {
  match (@changed_at, other.changed_at) {
    (some(mine), some(theirs)) => mine > theirs
    (none, none) => @has_cards() and not other.has_cards()
    (mine, _) => mine is not none
  }
}

fn Printed.has_cards(self) -> Bool { not @latest.is_empty() or not @replaced.is_empty() }

// A change is later than the one before it, even if that was made by a clock that runs fast.
pub fn time_of_change(last_change: Moment?, now: Moment) -> Moment {
  if last_change is some(last) and last >= now { Moment.from_ms(last.ms() + 1) } else { now }
}

fn Printed.note_change(edit self, now: Moment) { @changed_at = time_of_change(@changed_at, now) }

// The cards that are new, or that would now say something else.
pub fn changed_cards(plan: Plan, printed: Printed) -> List<Card> {
  claim every card in cards(plan) { result.has(card) != printed.latest.has(card) }
  claim every card in result { cards(plan).has(card) }

  cards(plan).filter(card => not printed.latest.has(card))
}

// The printed cards that should be thrown away.
pub fn outdated_cards(plan: Plan, printed: Printed) -> List<Card> {
  claim every card in printed.latest + printed.replaced {
    cards(plan).has(card) or result.has(card)
  }

  // Nobody is told to throw away a card that's right.
  claim every card in result { not cards(plan).has(card) }
  claim every card in result { printed.latest.has(card) or printed.replaced.has(card) }

  current = cards(plan)
  (printed.latest + printed.replaced).filter(card => not current.has(card))
}

pub fn Printed.add(edit self, batch: [Card], now: Moment) {
  claim if batch.is_empty() { self == old self } else { @is_newer_than(old self) }
  claim every card in batch { @latest.has(card) }
  claim every card in @latest { batch.has(card) or (old @latest).has(card) }

  // Other guests' cards still count. One that's superseded doesn't, but is kept to be thrown away.
  claim every card in old @latest {
    if batch.has(card) or every printed in batch { printed.guest != card.guest } {
      @latest.has(card)
    } else {
      not @latest.has(card) and @replaced.has(card)
    }
  }

  claim every card in old @replaced { @replaced.has(card) }

  if batch.is_empty() { return }
  @note_change(now)
  @replaced.append(@latest.filter(card => is_among(card.guest, batch) and not batch.has(card)))
  @latest.retain(card => not is_among(card.guest, batch))
  @latest.extend(batch)
}

fn is_among(guest: GuestId, batch: [Card]) -> Bool { batch.any(card => card.guest == guest) }

pub fn Printed.throw_away_outdated(edit self, plan: Plan, now: Moment) {
  claim every card: Card {
    @latest.has(card) == ((old @latest).has(card) and cards(plan).has(card))
  }

  claim @replaced.is_empty()

  // So an earlier backup can't bring back a card that has gone.
  claim @is_newer_than(old self) or self == old self

  current = cards(plan)
  if @replaced.is_empty() and @latest.all(card => current.has(card)) { return }
  @note_change(now)
  @latest.retain(card => current.has(card))
  @replaced.clear()
}

// Once the changed cards have been printed and recorded, every seated guest's card is on paper.
pub fn printing_the_changes_is_enough(plan: Plan, take printed: Printed, now: Moment) -> Bool {
  claim result

  printed.add(changed_cards(plan, printed), now)
  changed_cards(plan, printed).is_empty()
}

// The list and the cards are the same whatever the dietary notes say, so they can't reveal one.
pub proof fn dietary_notes_leave_no_trace(one: Plan, other: Plan, printed: Printed) {
  require differ_only_in_notes(one, other)
  claim if seating_list(one) returns first and seating_list(other) returns second {
    first == second
  }

  claim cards(one) == cards(other) and changed_cards(one, printed) == changed_cards(other, printed)

  filter_same(
    one.guests.keys(),
    id => one.guests[id].reply == :attending,
    id => other.guests[id].reply == :attending,
  )
  if seating_list(one) returns first and seating_list(other) returns second {
    prove attending(one) == attending(other)
    prove first.size == attending(one).size and second.size == attending(other).size
    prove every id in attending(one) { entry(one, id) returns _ }
    prove every id in attending(other) { entry(other, id) returns _ }
    prove every id in attending(one) { identical(entry(one, id), entry(other, id)) } by {
      has_same_entry(one, other, id)
    }

    map_same(attending(one), id => entry(one, id), id => entry(other, id))
  }
}

proof fn has_same_entry(one: Plan, other: Plan, id: GuestId) {
  require differ_only_in_notes(one, other) and one.guests.has(id)
  claim if entry(one, id) returns first and entry(other, id) returns second {
    identical(first, second)
  }

  household = one.guests[id].household
  filter_same(
    one.guests.keys(),
    it => one.guests[it].household == household,
    it => other.guests[it].household == household,
  )
  prove parties.members(one, household) == parties.members(other, household)
  filter_same(
    parties.members(one, household),
    it => one.guests[it].needs_chair(),
    it => other.guests[it].needs_chair(),
  )
  prove parties.party(one, household) == parties.party(other, household)
  filter_same(
    parties.party(one, household),
    it => one.guests[it].age == :adult,
    it => other.guests[it].age == :adult,
  )
  prove parties.lap_of(one, one.guests[id]) == parties.lap_of(other, other.guests[id])
  prove parties.whereabouts(one, id) == parties.whereabouts(other, id)
  prove sort_key(one.guests[id]) == sort_key(other.guests[id])
}

spec fn differ_only_in_notes(one: Plan, other: Plan) -> Bool {
  identical(one.tables, other.tables)
    and identical(one.seats, other.seats)
    and identical(one.menu, other.menu)
    and one.guests.keys() == other.guests.keys()
    and every id, guest in one.guests {
      other.guests.get(id) is some(twin)
        and twin == Guest { ..guest, dietary_note: twin.dietary_note }
    }
}
