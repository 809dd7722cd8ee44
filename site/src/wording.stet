// Puts what the rules have found into sentences.
import unicode
import ./rules/concerns { Concern }
import ./rules/dishes { DishId }
import ./rules/guests { Age, GuestId, HouseholdId, in_words }
import ./rules/parties
import ./rules/plan { Plan, Refusal }
import ./rules/repair { Repair }
import ./rules/tables { TableId }

pub fn refusal(plan: Plan, refused: Refusal) -> Text {
  match refused {
    :gone => "The plan has changed, so that can't be done any more."
    :needs_no_chair(id) => "{short_name(plan, id)} doesn't need a chair."
    :pinned(id) => "{short_name(plan, id)} is pinned to that chair. Unpin them first."
    :pinned_housemate(id) => {
      (name, table) = (short_name(plan, id), plan.table_of(id).map(it => table_name(plan, it)))
      "{name} is pinned at {table else "their table"}, so the household can't go anywhere else. Unpin {name}, or move just one guest."
    }
    :too_few_chairs(table, free, needed) => {
      name = table_name(plan, table)
      if free == 0 {
        "{name} is full."
      } else {
        "{name} has room for {free}, and they need {needed}."
      }
    }
    :dish_name_taken(name) => "Another dish is called {name}."
  }
}

// Why a guest of this age can't keep their dish. It's none if they can, or if they have none.
pub fn why_ruled_out(plan: Plan, chosen: DishId?, age: Age) -> Text? {
  dish = plan.menu.get(try chosen) else return "it's no longer on the menu"
  if dish.suits(age) { return none }
  if age == :baby { "babies don't have one" } else { "{dish.name} is for children only" }
}

// A guest's first name is enough, unless another guest has it too.
pub fn short_name(plan: Plan, id: GuestId) -> Text {
  guest = plan.guests.get(id) else return "Someone"
  namesakes = plan.guests.count((_, other) => other.first_name == guest.first_name)
  if namesakes > 1 { guest.full_name() } else { guest.first_name }
}

pub fn short_names(plan: Plan, ids: [GuestId]) -> Text {
  in_words(ids.map(id => short_name(plan, id)))
}

pub fn capitalized(text: Str) -> Text {
  first = text.chars.list().first() else return ""
  unicode.upper("{first}") + (text.strip_prefix("{first}") else "")
}

pub fn headline(plan: Plan, concern: Concern) -> Text {
  match concern {
    :feud(one, other, :same_table) => "{pair(plan, one, other)} share a table"
    :feud(one, other, :adjoining_tables) => "{pair(plan, one, other)} are at adjoining tables"
    :child_alone(id, table) =>
      "{full_name(plan, id)} has none of their adults at {table_name(plan, table)}"
    :no_lap(id) => "Baby {short_name(plan, id)} has no lap to sit on"
    :lonely(id, table) => "{full_name(plan, id)} knows nobody at {table_name(plan, table)}"
    :split(household) => capitalized("{party_name(plan, household)} are at different tables")
    :scattered(household) => capitalized("{party_name(plan, household)} aren't side by side")
    :waiting(household) => {
      ids = parties.party(plan, household).filter(id => not plan.seats.has(id))
      needs = if ids.size == 1 { "needs a chair" } else { "need {ids.size} chairs" }
      capitalized("{parties.name(plan, ids)} {needs}")
    }
    :empty_chairs(table, 1) => "A cancellation left an empty chair at {table_name(plan, table)}"
    :empty_chairs(table, count) =>
      "Cancellations left {count} empty chairs at {table_name(plan, table)}"
  }
}

pub fn things_to_look_at(count: Int) -> Text {
  if count == 0 { return "Nothing for the checklist" }
  "{count.with_noun("thing", "things")} to look at"
}

pub fn said_to_be_fine(count: Int) -> Text {
  "{count} that you said {if count == 1 { "was" } else { "were" }} fine"
}

// What a repair does. It's read from the two plans, so it can't leave a move out.
pub fn steps(repair: Repair) -> List<Text> {
  chair_steps(repair) + move_steps(repair) + shift_steps(repair)
}

fn chair_steps(repair: Repair) -> List<Text> {
  repair.after.tables.filter_map((id, table) => {
    added = table.chairs - repair.before.tables[id].chairs
    chairs = if added.abs() == 1 { "a chair" } else { "{added.abs()} chairs" }
    if added > 0 {
      "Add {chairs} at {table.name}"
    } else if added < 0 {
      "Take {chairs} away from {table.name}"
    } else {
      none
    }
  })
}

fn move_steps(repair: Repair) -> List<Text> {
  (before, after) = (repair.before, repair.after)
  movers = after.guests.keys().filter(id => after.table_of(id) != before.table_of(id))
  movers.group_by(id => (after.guests[id].household, before.table_of(id))).values().map(ids => {
    names = short_names(after, ids)
    to = table_name(after, after.seats[ids[0]].table)
    match before.table_of(ids[0]) {
      some(from) => "Move {names} from {table_name(before, from)} to {to}"
      none => "Seat {names} at {to}"
    }
  })
}

fn shift_steps(repair: Repair) -> List<Text> {
  (before, after) = (repair.before, repair.after)
  shifters = before.seats.keys().filter(id => {
    after.table_of(id) == before.table_of(id) and after.seats[id] != before.seats[id]
  })

  shifters.group_by(id => after.seats[id].table).map((table, ids) => {
    who = if ids.size > 3 { "{ids.size} guests" } else { short_names(after, ids) }

    "Shift {who} along at {table_name(after, table)}"
  })
}

pub fn full_name(plan: Plan, id: GuestId) -> Text {
  plan.guests.get(id)?.full_name() else "Someone"
}

pub fn pair(plan: Plan, one: GuestId, other: GuestId) -> Text {
  "{full_name(plan, one)} and {full_name(plan, other)}"
}

fn table_name(plan: Plan, id: TableId) -> Text { plan.tables.get(id)?.name else "That table" }

fn party_name(plan: Plan, household: HouseholdId) -> Text {
  parties.name(plan, parties.party(plan, household).filter(id => plan.seats.has(id)))
}
