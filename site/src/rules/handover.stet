// What the caterer was last given, and what has changed since.
import json { Json }
import ./catering { Heading, Line, Order, Place }
import ./change_times { time_of_change }
import ./guests { Age, GuestId }

pub data Handover is Json {
  handed: Order? = none,
  changed_at: Moment? = none,
  // What was last sent to the printer. The caterer has it only when the person says so.
  sent: Order? = none,
  printouts_differ: Bool = false,  // Something else was sent before that, and wasn't answered for.
}

// A record with nothing ever handed over is oldest.
pub fn Handover.is_newer_than(self, other: Handover) -> Bool {
  mine = @changed_at else return false
  other.changed_at is not some(theirs) or mine > theirs
}

// Everyone whom the caterer has, or may have, a line for.
pub fn Handover.guests(self) -> List<GuestId> {
  (@handed?.lines.keys() else []) + (@sent?.lines.keys() else [])
}

pub fn Handover.send(edit self, order: Order) {
  claim self == Handover { ..old self, sent: order, printouts_differ: @printouts_differ }

  // An unanswered question is never taken over without a warning, and never loses one.
  claim @printouts_differ
    == ((old @sent) is some(earlier) and (earlier != order or old @printouts_differ))

  @printouts_differ = @sent is not none and (@printouts_differ or @sent != order)
  @sent = copy order
}

pub fn Handover.deny(edit self) { (@sent, @printouts_differ) = (none, false) }

pub fn Handover.confirm(edit self, now: Moment) {
  claim if (old @sent) is none {
    self == old self
  } else {
    @handed == old @sent and @is_newer_than(old self)
  }

  claim @sent is none

  if @sent is none { return }
  (@handed, @printouts_differ) = (@sent.take(), false)
  @changed_at = time_of_change(@changed_at, now)
}

// `was` is none for a guest who is new, and `now` for one who is gone.
pub data LineChange { key guest: GuestId, was: Line?, now: Line? }

// A dish has no total while it's off the menu.
pub data TotalChange { key heading: Heading, was: Int?, now: Int? }

pub data Changes { lines: List<LineChange>, totals: List<TotalChange> }

pub fn Changes.is_empty(self) -> Bool { @lines.is_empty() and @totals.is_empty() }

pub fn changes(handed: Order, today: Order) -> Changes {
  claim leads_to(handed, result, today)

  Changes { lines: changed_lines(handed, today), totals: changed_totals(handed, today) }
}

// The lines and totals that were handed over, with these changes made, are today's.
pub spec fn leads_to(handed: Order, listed: Changes, today: Order) -> Bool {
  (every id: GuestId {
    made = listed.lines.first_where(change => change.guest == id)
    reading(if made is some(change) { change.now } else { handed.lines.get(id) })
      == reading(today.lines.get(id))
  })
    and every heading: Heading {
      made = listed.totals.first_where(change => change.heading == heading)
      (if made is some(change) { change.now } else { handed.totals.get(heading) })
        == today.totals.get(heading)
    }
}

// All that can be read on a line.
spec fn reading(line: Line?) -> (Text, Age, Place?, Text?, Text)? {
  it = try line
  (it.name, it.age, it.place, it.dish, it.note)
}

fn changed_lines(handed: Order, today: Order) -> List<LineChange> {
  // Each guest who reads differently is there once, with their whole old line and their new one.
  claim result.all_distinct(change => change.guest) and every id: GuestId {
    (any change in result { change.guest == id })
      == (reading(handed.lines.get(id)) != reading(today.lines.get(id)))
  }

  claim every change in result {
    change.was == handed.lines.get(change.guest) and change.now == today.lines.get(change.guest)
  }

  ids = keys_of_either(today.lines, handed.lines)
    .filter(id => not read_alike(handed.lines.get(id), today.lines.get(id)))
  listed =
    ids.map(id => LineChange { guest: id, was: handed.lines.get(id), now: today.lines.get(id) })
  prove listed.all_distinct(change => change.guest)
  prove every id in ids {
    any change in listed { change.guest == id }
  }

  listed.sorted_by(change => (change.sort_key(), Int(change.guest)))
}

fn keys_of_either<K: Key + Copy, V>(first: Map<K, V>, second: Map<K, V>) -> List<K> {
  claim result.all_distinct(key => key)
  claim every key in result { first.has(key) or second.has(key) }
  claim (every key, _ in first { result.has(key) }) and every key, _ in second { result.has(key) }

  first.keys() + second.keys().filter(key => not first.has(key))
}

// Parting "Mary Anne Lee" at another space moves her in the list, but her line reads the same.
fn read_alike(was: Line?, now: Line?) -> Bool {
  claim result == (reading(was) == reading(now))

  was.map(it => Line { ..it, sort_key: "" }) == now.map(it => Line { ..it, sort_key: "" })
}

fn LineChange.sort_key(self) -> Text {
  @now?.sort_key else @was?.sort_key else panic("a change has an old line or a new one")
}

// They're in the sheet's order, with any dish that has left the menu after those that are on it.
fn changed_totals(handed: Order, today: Order) -> List<TotalChange> {
  claim result.all_distinct(change => change.heading) and every heading: Heading {
    (any change in result { change.heading == heading })
      == (handed.totals.get(heading) != today.totals.get(heading))
  }

  claim every change in result {
    change.was == handed.totals.get(change.heading)
      and change.now == today.totals.get(change.heading)
  }

  headings = keys_of_either(today.totals, handed.totals)
    .filter(heading => handed.totals.get(heading) != today.totals.get(heading))
  listed = headings.map(heading => TotalChange {
    heading,
    was: handed.totals.get(heading),
    now: today.totals.get(heading),
  })

  listed.sorted_by(change => change.heading is not :dish(_))
}
