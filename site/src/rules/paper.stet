// What gets printed. It's all worked out from a Plan, which holds no feuds and no notes.
import json { Json }
import text_search
import unicode
import extra/text_order
import ./guests { Guest, GuestId }
import ./parties
import ./plan { Plan }

// One line of the seating list. `table` is none for a guest who is unseated.
pub data Entry { key guest: GuestId, name: Text, sort_key: Text, table: Text?, is_on_lap: Bool }

// A place card names only the table, so shifting along by a chair doesn't spoil it.
pub data Card is Json { key guest: GuestId, name: Text, table: Text }

// Everyone who is coming, by last name and then by first.
pub fn seating_list(plan: Plan) -> List<Entry> {
  claim is_permutation(result, attending(plan).map(id => entry(plan, id)))
  claim every i in 1..result.size { result[i - 1].sort_key <= result[i].sort_key }

  var entries = attending(plan).map(id => entry(plan, id))
  entries.sort_by(it => it.sort_key[..])
  entries
}

fn attending(plan: Plan) -> List<GuestId> {
  claim every id, guest in plan.guests { result.has(id) == (guest.reply == :attending) }

  plan.guests.keys().filter(id => plan.guests[id].reply == :attending)
}

fn entry(plan: Plan, id: GuestId) -> Entry {
  // Nobody who has a chair is sent to the wrong table.
  claim if plan.seats.get(id) is some(seat) { result.table == some(plan.tables[seat.table].name) }
  claim result.guest == id

  guest = plan.guests[id]
  Entry {
    guest: id,
    name: listed_name(guest),
    sort_key: sort_key(guest),
    table: parties.whereabouts(plan, id).map(table => copy plan.tables[table].name),
    is_on_lap: guest.age == :baby,
  }
}

fn listed_name(guest: Guest) -> Text {
  if guest.last_name.is_empty() {
    guest.first_name
  } else {
    "{guest.last_name}, {guest.first_name}"
  }
}

pub fn sort_key(guest: Guest) -> Text { text_order.sort_key(letters_of(listed_name(guest))) }

// The letter that an entry is listed under.
pub fn Entry.initial(self) -> Text {
  for letter in letters_of(@name).chars { return unicode.upper("{letter}") }
  ""
}

// Accents, capitals, spaces and punctuation are passed over, so O'Neill comes after Okafor.
fn letters_of(name: Str) -> Text {
  var letters = ""
  for char in text_search.fold(name).chars {
    if char is not ' ' | '\'' | '’' | '-' | '.' { letters.push_char(char) }
  }

  letters
}

// A card for every chair that's taken, a table at a time and in the order of the chairs.
pub fn cards(plan: Plan) -> List<Card> {
  claim is_permutation(result.map(card => card.guest), plan.seats.keys())
  claim every card in result { card.table == plan.tables[plan.seats[card.guest].table].name }

  plan.seats.keys()
    .sorted_by(id => (Int(plan.seats[id].table), plan.seats[id].chair))
    .map(id => card_for(plan, id))
}

fn card_for(plan: Plan, id: GuestId) -> Card {
  Card {
    guest: id,
    name: plan.guests[id].full_name(),
    table: plan.tables[plan.seats[id].table].name,
  }
}

// The cards that exist on paper. Once a card has been replaced it never counts again, even if its
// guest moves back, since it may be in the bin by then.
pub data Printed is Json { latest: List<Card> = [], replaced: List<Card> = [] }

// The cards that are new, or that would now say something else.
pub fn changed_cards(plan: Plan, printed: Printed) -> List<Card> {
  claim every card in cards(plan) { result.has(card) != printed.latest.has(card) }
  claim every card in result { cards(plan).has(card) }

  cards(plan).filter(card => not printed.latest.has(card))
}

// The printed cards that should be thrown away.
pub fn outdated_cards(plan: Plan, printed: Printed) -> List<Card> {
  claim every card in printed.latest + printed.replaced {
    cards(plan).has(card) or result.has(card)
  }

  // Nobody is told to throw away a card that's right.
  claim every card in result { not cards(plan).has(card) }

  current = cards(plan)
  (printed.latest + printed.replaced).filter(card => not current.has(card))
}

pub fn Printed.add(edit self, batch: [Card]) {
  claim every card in batch { @latest.has(card) }
  claim every card in @latest { batch.has(card) or (old @latest).has(card) }

  @replaced.append(@latest.filter(card => is_among(card.guest, batch) and not batch.has(card)))
  @latest.retain(card => not is_among(card.guest, batch))
  @latest.extend(batch)
}

fn is_among(guest: GuestId, batch: [Card]) -> Bool { batch.any(card => card.guest == guest) }

pub fn Printed.throw_away_outdated(edit self, plan: Plan) {
  current = cards(plan)
  @latest.retain(card => current.has(card))
  @replaced.clear()
}
