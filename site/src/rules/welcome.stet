// How well a table would suit some guests, and seating everyone by that measure.
import ./concerns
import ./guests { GuestId }
import ./parties
import ./placing
import ./plan { Plan }
import ./repair { Repair }
import ./tables { TableId }
import ./waving
import ./wedding { Wedding }

pub data Welcome {
  room: Int,       // The chairs that the guests could use.
  friends: Int,    // The others at the table whom any of the guests knows.
  has_feud: Bool,  // Whether they're at odds with someone there, or at an adjoining table.
}

pub fn at(wedding: Wedding, movers: [GuestId], table: TableId) -> Welcome {
  plan = wedding.plan
  others = parties.seated_at(plan, table).filter(id => not movers.has(id))
  Welcome {
    room: placing.room_for(plan, movers, table),
    friends: others.count(other => movers.any(id => plan.guests[id].knows(plan.guests[other]))),
    has_feud: wedding.feuds.any(feud => {
      (goes_with(plan, feud.one, movers) and is_near(plan, feud.other, table))
        or (goes_with(plan, feud.other, movers) and is_near(plan, feud.one, table))
    }),
  }
}

fn goes_with(plan: Plan, id: GuestId, movers: [GuestId]) -> Bool {
  parties.sitter(plan, id, arriving: movers) is some(sitter) and movers.has(sitter)
}

fn is_near(plan: Plan, id: GuestId, table: TableId) -> Bool {
  parties.whereabouts(plan, id) is some(theirs)
    and concerns.nearness(plan, theirs, table) is not none
}

// Who sits at a top table is the couple's choice, so only their housemates are suggested for it.
pub fn is_open_to(plan: Plan, movers: [GuestId], table: TableId) -> Bool {
  plan.tables[table].shape != :top or has_housemate(plan, movers, table)
}

fn has_housemate(plan: Plan, movers: [GuestId], table: TableId) -> Bool {
  household = plan.guests[movers[0]].household
  plan.seats.any((id, seat) => seat.table == table and plan.guests[id].household == household)
}

// Of the tables that have room and no feud, the one with the most friends, and then the most room.
pub fn best_table(wedding: Wedding, movers: [GuestId], choices: [TableId]) -> TableId? {
  suitable = choices
    .filter(table => is_open_to(wedding.plan, movers, table))
    .map(table => (table, at(wedding, movers, table)))
    .filter(((_, welcome)) => welcome.room >= movers.size and not welcome.has_feud)

  // Someone who is in no circle has no friends to come, so they'd be left alone at an empty table.
  is_loner = movers is [id] and wedding.plan.guests[id].circles.is_empty()
  best = try suitable.min_by(((table, welcome)) => {
    is_deserted = welcome.room == wedding.plan.tables[table].chairs
    (-welcome.friends, is_loner and is_deserted, -welcome.room)
  })

  best.0
}

// Seats as many waiting parties as will fit without a feud, and moves nobody who has a chair.
// Large parties go first, since they're the hardest to fit.
pub fn seat_everyone(wedding: Wedding) -> Repair? {
  var draft = copy wedding
  waiting = parties.by_household(wedding.plan, wedding.plan.unseated()).values()
  for movers in waiting.sorted_by(ids => (-ids.size, wedding.plan.guests[ids[0]].circles)) {
    all_tables = draft.plan.tables.keys()
    with_family = all_tables.filter(table => has_housemate(draft.plan, movers, table))
    choices = if with_family.is_empty() {
      all_tables
    } else {
      with_family.filter(table => may_join(draft, movers, table))
    }

    table = best_table(draft, movers, choices) else continue
    placing.seat_together(edit draft.plan, movers, table) catch _ {
      panic("a table with room refused a waiting party")
    }
  }

  if draft.plan == wedding.plan { none } else { Repair.of(wedding.plan, draft.plan) }
}

// Latecomers to a divided household can do harm at one of its tables and not at another, as by
// taking its baby from another adult, or bringing back a flag that was waved away.
fn may_join(wedding: Wedding, movers: [GuestId], table: TableId) -> Bool {
  var after = copy wedding.plan
  placing.seat_together(edit after, movers, table) catch _ { return false }
  Repair.of(wedding.plan, after) is not none
    and not wedding.waved_away.any((concern, _) => waving.lapses(wedding, concern, after))
}
