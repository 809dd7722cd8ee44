// Which place cards have been printed, and which are still to be printed or thrown away.
import json { Json }
import ./change_times { time_of_change }
import ./guests { GuestId }
import ./place_cards { Card }
import ./plan { Plan }

// The cards' counterpart of the caterer's Handover: what's on paper, and the question about it.
pub data CardRecord {
  printed: Printed = Printed {},
  // What was last sent to the printer. A browser doesn't say whether the cards came out, so they
  // count as printed only when the person says so.
  sent: List<Card> = [],
  printouts_differ: Bool = false,  // Others were sent before those, and weren't answered for.
}

pub CardRecord is Json { printouts_differ as "cards_differ" }

pub fn CardRecord.is_newer_than(self, other: CardRecord) -> Bool {
  @printed.is_newer_than(other.printed)
}

// The order of the cards makes no difference to what would be recorded.
pub fn CardRecord.send(edit self, cards: [Card]) {
  claim if cards.is_empty() {
    self == old self
  } else {
    self == CardRecord { ..old self, sent: cards, printouts_differ: @printouts_differ }
  }

  // An unanswered question is never taken over without a warning, and never loses one.
  claim if not cards.is_empty() {
    @printouts_differ
      == (not (old @sent).is_empty()
        and (old @printouts_differ or any card: Card { cards.has(card) != (old @sent).has(card) }))
  }

  if cards.is_empty() { return }
  are_same = cards.all(card => @sent.has(card)) and @sent.all(card => cards.has(card))
  @printouts_differ = not @sent.is_empty() and (@printouts_differ or not are_same)
  @sent = cards
}

pub fn CardRecord.deny(edit self) { (@sent, @printouts_differ) = ([], false) }

pub fn CardRecord.confirm(edit self, now: Moment) {
  @printed.add(@sent, now)
  @deny()
}

// The cards that exist on paper. Once a card has been replaced it never counts again, even if its
// guest moves back, since it may be in the bin by then.
pub data Printed is Json {
  latest: List<Card> = [],
  replaced: List<Card> = [],
  changed_at: Moment? = none,  // It's none in an older save, and until a card is marked as printed.
}

// A record with nothing ever marked as printed is oldest, and one from an older save is next.
pub fn Printed.is_newer_than(self, other: Printed) -> Bool {
  match (@changed_at, other.changed_at) {
    (some(mine), some(theirs)) => mine > theirs
    (none, none) => @has_cards() and not other.has_cards()
    (mine, _) => mine is not none
  }
}

fn Printed.has_cards(self) -> Bool { not @latest.is_empty() or not @replaced.is_empty() }

fn Printed.note_change(edit self, now: Moment) { @changed_at = time_of_change(@changed_at, now) }

// The cards that are new, or that would now say something else.
pub fn changed_cards(plan: Plan, printed: Printed) -> List<Card> {
  claim every card in place_cards.of(plan) { result.has(card) != printed.latest.has(card) }
  claim every card in result { place_cards.of(plan).has(card) }

  place_cards.of(plan).filter(card => not printed.latest.has(card))
}

// The printed cards that should be thrown away.
pub fn outdated_cards(plan: Plan, printed: Printed) -> List<Card> {
  claim every card in printed.latest + printed.replaced {
    place_cards.of(plan).has(card) or result.has(card)
  }

  // Nobody is told to throw away a card that's right.
  claim every card in result { not place_cards.of(plan).has(card) }
  claim every card in result { printed.latest.has(card) or printed.replaced.has(card) }

  current = place_cards.of(plan)
  (printed.latest + printed.replaced).filter(card => not current.has(card))
}

pub fn Printed.add(edit self, batch: [Card], now: Moment) {
  claim if batch.is_empty() { self == old self } else { @is_newer_than(old self) }
  claim every card in batch { @latest.has(card) }
  claim every card in @latest { batch.has(card) or (old @latest).has(card) }

  // Other guests' cards still count. One that's superseded doesn't, but is kept to be thrown away.
  claim every card in old @latest {
    if batch.has(card) or every printed in batch { printed.guest != card.guest } {
      @latest.has(card)
    } else {
      not @latest.has(card) and @replaced.has(card)
    }
  }

  claim every card in old @replaced { @replaced.has(card) }

  if batch.is_empty() { return }
  @note_change(now)
  @replaced.append(@latest.filter(card => is_among(card.guest, batch) and not batch.has(card)))
  @latest.retain(card => not is_among(card.guest, batch))
  @latest.extend(batch)
}

fn is_among(guest: GuestId, batch: [Card]) -> Bool { batch.any(card => card.guest == guest) }

pub fn Printed.throw_away_outdated(edit self, plan: Plan, now: Moment) {
  claim every card: Card {
    @latest.has(card) == ((old @latest).has(card) and place_cards.of(plan).has(card))
  }

  claim @replaced.is_empty()

  // So an earlier backup can't bring back a card that has gone.
  claim @is_newer_than(old self) or self == old self

  current = place_cards.of(plan)
  if @replaced.is_empty() and @latest.all(card => current.has(card)) { return }
  @note_change(now)
  @latest.retain(card => current.has(card))
  @replaced.clear()
}

// Once the changed cards have been printed and recorded, every seated guest's card is on paper.
pub fn printing_the_changes_is_enough(plan: Plan, take printed: Printed, now: Moment) -> Bool {
  claim result

  printed.add(changed_cards(plan, printed), now)
  changed_cards(plan, printed).is_empty()
}
