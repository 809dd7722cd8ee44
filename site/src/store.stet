// The wedding, as it's saved in the browser. Every change to it goes through this file.
import format { Flat }
import json { Json }
import storage
import unicode
import extra/undo
import widgets/toasts
import ./rules/card_record { CardRecord }
import ./rules/catering { Order }
import ./rules/concerns
import ./rules/errands { Departures, Errand, Subject }
import ./rules/handover { Handover }
import ./rules/place_cards { Card }
import ./rules/plan { Plan, Refusal }
import ./rules/sample { sample }
import ./rules/wedding { Wedding }
import ./wording

// `cards` and `caterer` are beside the wedding so that Undo, which can't take back what's on paper,
// leaves them alone.
data Saved is Json {
  wedding: Wedding,
  cards: Flat<CardRecord> = Flat(CardRecord {}),  // Saves have its fields at their top level.
  caterer: Handover = Handover {},
  is_sample: Bool = false,
  departures: Departures = Departures(),  // It's for this browser's tabs, so it isn't backed up.
}

const first_visit = Saved { wedding: sample(), is_sample: true }

// Nearly all that's saved has a default, so another program's file could read as an empty wedding.
fn read_backup(text: Str) -> Saved? {
  file = json.parse(text) catch _ { return none }
  lists = ["guests", "tables"].map(name => file.at("wedding").at("plan").at(name).as_list())
  if lists.all(list => list is not none) { json.try_decode<Saved>(text) } else { none }
}

live slot = storage.slot("wedding", first_visit, area: :unsent, on.outside_change: @history.clear())

var history = undo.History<Wedding>.new(max_steps: 100)

pub live can_undo = @history.can_undo()
pub live can_redo = @history.can_redo()
pub live wedding = @slot.value.wedding
pub live plan = @wedding.plan
pub live cards = @slot.value.cards.value
pub live caterer = @slot.value.caterer
pub live wedding_id = @slot.value.departures.wedding_id
pub live is_sample = @slot.value.is_sample
pub live is_untouched = is_as_first_shown(@wedding)
pub live is_unreadable = @slot.is_unreadable

// Something that was added and then undone has only used up an id.
fn is_as_first_shown(current: Wedding) -> Bool {
  var first = copy first_visit.wedding
  first.plan.continue_ids_from(current.plan)
  first == current
}

// Takes in any change from another tab that this one hasn't yet heard of.
pub fn catch_up() { @slot.read_again() }

pub fn latest_plan() -> Plan {
  catch_up()
  @plan
}

// A form or a move calls this when it's begun, and passes the errand to `finish`. The top of
// rules/errands.stet says why.
pub fn begin(subjects: [Subject] = []) -> Errand { @slot.value.departures.begin(subjects) }

pub fn allows(errand: Errand) -> Bool { @slot.value.departures.allows(errand) }

// This is for a single click. Even that is refused if this tab still shows an earlier wedding.
pub fn change(make_change: pure fn(edit Wedding) fails Refusal) -> ignorable Bool {
  finish(begin(), make_change)
}

// Returns false if the change was refused. Then none of it is made, and the person is told why.
pub fn finish(errand: Errand, make_change: pure fn(edit Wedding) fails Refusal) -> ignorable Bool {
  before = @slot.change(saved => {
    if not saved.departures.allows(errand) { fail Refusal.gone }
    var draft = copy saved.wedding
    make_change(edit draft)
    concerns.forget_settled(edit draft)

    // Some people will make the sample their own, instead of starting afresh.
    if draft.couple != saved.wedding.couple { saved.is_sample = false }
    saved.move_on_to(draft)
  }) catch refusal {
    toasts.show(wording.refusal(@plan, refusal))
    return false
  }

  if before != @wedding { @history.record(before) }
  true
}

pub type Direction = back | forward

pub fn step(direction: Direction) {
  // If another tab has saved since, this clears the history, so that its work isn't undone.
  @slot.read_again()
  var restored = copy @wedding
  has_moved = match direction {
    :back => @history.undo(edit restored)
    :forward => @history.redo(edit restored)
  }

  if not has_moved { return }
  _ = @slot.change(saved => saved.move_on_to(restored))
}

// Every change to the open wedding, and every Undo, ends here. Returns the wedding as it was.
fn Saved.move_on_to(edit self, take next: Wedding) -> Wedding {
  next.plan.continue_ids_from(@wedding.plan)
  @departures.note_change(@wedding.plan, next.plan)
  replace(edit @wedding, next)
}

pub fn send_cards(sent: List<Card>) { @slot.change(saved => saved.cards.value.send(sent)) }

pub fn mark_as_not_printed() { @slot.change(saved => saved.cards.value.deny()) }

pub fn mark_as_printed() {
  now = Clock.now()
  @slot.change(saved => saved.cards.value.confirm(now))
}

pub fn throw_away_outdated_cards() {
  now = Clock.now()
  @slot.change(saved => saved.cards.value.printed.throw_away_outdated(saved.wedding.plan, now))
}

pub fn send_to_caterer(order: Order) { @slot.change(saved => saved.caterer.send(order)) }

pub fn mark_as_not_handed_over() { @slot.change(saved => saved.caterer.deny()) }

pub fn mark_as_handed_over() {
  now = Clock.now()
  @slot.change(saved => saved.caterer.confirm(now))
}

pub fn backup() -> Text {
  json.encode(Saved { ..@slot.value, departures: Departures() })
}

// Returns false, and changes nothing, if the text isn't a backup.
pub fn restore(text: Str) -> Bool {
  opened = read_backup(text) else return false
  now = Clock.now()
  @slot.change(saved => {
    saved.replace_with(Saved { ..opened, departures: saved.departures.for_other_wedding(now) })

    // Going back to a backup frees the ids of the guests who were added since. If someone new got
    // one, the caterer would be told of a change of name, and not that one is gone and one is new.
    saved.wedding.plan.reserve_guest_ids(saved.caterer.guests())
  })

  @history.clear()
  true
}

// A backup can't unprint a card any more than Undo can, take one back out of the bin, or make the
// caterer forget what they were told.
fn Saved.replace_with(edit self, backup: Saved) {
  claim self == Saved { ..backup, cards: @cards, caterer: @caterer }

  // Each record is one of the two, with its own question.
  claim @cards == backup.cards or @cards == old @cards
  claim @caterer == backup.caterer or @caterer == old @caterer
  claim if (old @wedding).couple == backup.wedding.couple {
    not (old @cards).value.is_newer_than(@cards.value)
      and not backup.cards.value.is_newer_than(@cards.value)
  }

  claim if (old @wedding).couple == backup.wedding.couple {
    not (old @caterer).is_newer_than(@caterer) and not backup.caterer.is_newer_than(@caterer)
  }

  is_same_couple = unicode.name_key(@wedding.couple) == unicode.name_key(backup.wedding.couple)
  was = replace(edit self, backup)
  if not is_same_couple { return }
  if not backup.cards.value.is_newer_than(was.cards.value) { @cards = was.cards }
  if not backup.caterer.is_newer_than(was.caterer) { @caterer = was.caterer }
}

pub fn start(wedding: Wedding) {
  now = Clock.now()
  @slot.change(saved => saved = Saved {
    wedding,
    departures: saved.departures.for_other_wedding(now),
  })

  @history.clear()
}
