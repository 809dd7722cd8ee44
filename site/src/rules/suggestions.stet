// Picks the few best repairs for a concern.
import ./concerns { Concern }
import ./guests { GuestId }
import ./ideas { Idea }
import ./parties
import ./plan { Plan }
import ./repair { Repair }
import ./wedding { Wedding }

const most_offered = 3

// What a repair costs, on the same scale as a concern's weight. A change of table is dear, since it
// means a new place card, and so is an extra chair, since it crowds everyone.
const cost_of_new_table = 4
const cost_of_new_chair = 1
const cost_of_extra_chair = 7
const worth_of_friend = 2

pub data Suggestion {
  repair: Repair,
  settles: List<Concern>,  // The other concerns that it would settle too.
  raises: List<Concern>,   // The lesser concerns that it would bring.
  cost: Int,
}

// The best comes first. Each settles the concern and leaves the plan better on the whole.
pub fn for_concern(wedding: Wedding, concern: Concern) -> List<Suggestion> {
  current = concerns.outstanding(wedding)
  if not current.has(concern) { return [] }

  var judged = List<Suggestion>()
  for idea in ideas.for_concern(wedding, concern) {
    if judge(wedding, current, concern, idea) is some(suggestion) { judged.push(suggestion) }
  }

  // Offering three ways to do nearly the same thing wouldn't be much of a choice.
  var offered = List<Suggestion>()
  for suggestion in judged.sorted_by(it => it.cost) {
    if offered.size == most_offered { break }
    if not offered.any(other => is_same_outcome(other.repair, suggestion.repair)) {
      offered.push(suggestion)
    }
  }

  offered
}

fn judge(wedding: Wedding, current: [Concern], concern: Concern, idea: Idea) -> Suggestion? {
  after = idea.outcome(wedding.plan) catch _ { return none }
  repair = try Repair.of(wedding.plan, after)
  var repaired = copy wedding
  repaired.accept(repair) catch _ { panic("a fresh repair was refused") }

  left = concerns.outstanding(repaired)
  raises = left.filter(it => not current.has(it))
  known = current + wedding.waved_away.keys()
  if left.has(concern) or raises.any(it => not is_tolerable(it, concern, known)) { return none }
  if left.sum(concerns.weight) >= current.sum(concerns.weight) { return none }

  Suggestion {
    settles: current.filter(it => it != concern and not left.has(it)),
    raises,
    cost: left.sum(concerns.weight) + upheaval(repair) - comfort_gained(repair),
    repair,
  }
}

// A repair may leave someone among strangers, and says so. It may seat a household on chairs that
// aren't side by side, but only if that's the household which it's bringing to one table.
fn is_tolerable(raised: Concern, settled: Concern, known: [Concern]) -> Bool {
  match raised {
    :lonely(_, _) => settled is not :lonely(_, _)
    :scattered(household) => settled == :waiting(household) or known.has(:split(household))
    else => false
  }
}

fn upheaval(repair: Repair) -> Int {
  (before, after) = (repair.before, repair.after)
  moves = before.seats.keys().sum(id => {
    if after.table_of(id) != before.table_of(id) {
      cost_of_new_table
    } else if after.seats[id] != before.seats[id] {
      cost_of_new_chair
    } else {
      0
    }
  })

  moves + cost_of_extra_chair * after.tables.count((id, it) => it.chairs > before.tables[id].chairs)
}

fn comfort_gained(repair: Repair) -> Int {
  (before, after) = (repair.before, repair.after)
  movers = after.seats.keys().filter(id => after.table_of(id) != before.table_of(id))
  movers.sum(id => comfort(after, id) - comfort(before, id))
}

// Being among friends counts for a little, but never for more than the cost of moving.
fn comfort(plan: Plan, id: GuestId) -> Int {
  (guest, table) = (plan.guests[id], plan.table_of(id) else return 0)
  friends = parties.seated_at(plan, table).count(other => {
    plan.guests[other].household != guest.household and guest.knows(plan.guests[other])
  })

  min(friends * worth_of_friend, cost_of_new_table)
}

fn is_same_outcome(one: Repair, other: Repair) -> Bool {
  one.after.tables == other.after.tables
    and one.after.guests.all((id, _) => one.after.table_of(id) == other.after.table_of(id))
}

// The parties of two or more that a repair brings to a table where they know nobody else.
pub fn among_strangers(repair: Repair) -> List<List<GuestId>> {
  (before, after) = (repair.before, repair.after)
  movers = after.guests.keys().filter(id => after.table_of(id) != before.table_of(id))
  parties.by_household(after, movers)
    .values()
    .map(ids => parties.company(after, ids[0]))
    .filter(ids => ids.size > 1 and ids.all(id => comfort(after, id) == 0))
}
