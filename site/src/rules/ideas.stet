// Small changes that might settle a concern. They're only guesses, which suggestions.stet judges.
import ./concerns { Concern }
import ./guests { GuestId }
import ./parties
import ./placing
import ./plan { Plan, Refusal }
import ./promises
import ./tables { ChairCount, Seat, Table, TableId }
import ./wedding { Wedding }
import ./welcome

// There are many ways to make room at a full table, so only the likeliest such tables are tried.
const most_crowded_moves = 8

// Some guests of one household, and a table to bring them to.
pub data Move { movers: List<GuestId>, table: TableId }

pub type Idea =
  | move(Move)
  | add_chair(Move)
  | make_room(Move, leavers: Move)
  | remove_chairs(List<Seat>)

pub fn for_concern(wedding: Wedding, concern: Concern) -> List<Idea> {
  if concern is :empty_chairs(table, _) { return for_empty_chairs(wedding, table) }
  moves = wanted_moves(wedding.plan, concern)
    .filter(move => welcome.is_open_to(wedding.plan, move.movers, move.table))
    .filter(move => not move.leaves_top_table(wedding.plan))

  crowded =
    moves.filter(move => move.shortfall(wedding.plan) > 0).sorted_by(move => rank(wedding, move))
  moves.filter(move => move.shortfall(wedding.plan) <= 0).map(move => Idea.move(move))
    + crowded.first_items(most_crowded_moves).flat_map(move => ways_to_squeeze_in(wedding, move))
}

// A table where one of the movers already sits comes first, and then those that would suit them.
fn rank(wedding: Wedding, move: Move) -> (Bool, Bool, Int) {
  is_elsewhere = move.movers.all(id => wedding.plan.table_of(id) != move.table)
  there = welcome.at(wedding, move.movers, move.table)
  (is_elsewhere, there.has_feud, -there.friends)
}

// The plan that an idea would lead to.
pub fn Idea.outcome(self, take plan: Plan) -> Plan {
  // The check would drop an idea that did more, and a good repair would then go missing unnoticed.
  claim if succeeds { promises.changes_only_seats_and_chairs(old plan, result) }

  match self {
    :move(move) => move.make(edit plan)
    :add_chair(move) => {
      table = copy plan.tables[move.table]
      chairs = ChairCount.of(table.chairs + 1) else fail Refusal.gone
      plan.change_table(move.table, Table { ..table, chairs })
      move.make(edit plan)
    }
    :make_room(move, leavers) => {
      placing.unseat_all(edit plan, leavers.movers)
      move.make(edit plan)
      leavers.make(edit plan)
    }
    :remove_chairs(seats) => for seat in seats.sorted_by(it => -it.chair) {
      placing.remove_chair(edit plan, seat)
    }
  }

  plan
}

// Such a move would be refused, so it mustn't use up one of the few tries at a full table.
fn Move.leaves_top_table(self, plan: Plan) -> Bool {
  @movers.any(
    id => plan.table_of(id) is some(from) and from != @table and plan.tables[from].shape == :top
  )
}

fn Move.shortfall(self, plan: Plan) -> Int {
  @movers.size - placing.room_for(plan, @movers, @table)
}

fn Move.make(self, edit plan: Plan) {
  placing.seat_together(edit plan, @movers, @table, neighbors: :may_shift)
}

fn wanted_moves(plan: Plan, concern: Concern) -> List<Move> {
  match concern {
    :feud(one, other, _) => [one, other]
      .filter_map(id => parties.sitter(plan, id))
      .flat_map(id => anywhere(plan, parties.company(plan, id)))
    :lonely(id, table) => anywhere(plan, parties.company(plan, id)) + fetch_friend(plan, id, table)
    :child_alone(id, _) => anywhere(plan, parties.company(plan, id))
      + anywhere(plan, parties.party(plan, plan.guests[id].household))
    :split(household) => anywhere(plan, parties.party(plan, household))
    :scattered(household) => {
      seated = parties.party(plan, household).filter(id => plan.seats.has(id))
      [Move { table: plan.seats[seated[0]].table, movers: seated }]
    }
    :waiting(household) => seat_latecomers(plan, parties.party(plan, household))
    :no_lap(_) | :empty_chairs(_, _) => []
  }
}

fn anywhere(plan: Plan, movers: [GuestId]) -> List<Move> {
  plan.tables.keys().map(table => Move { movers, table })
}

fn fetch_friend(plan: Plan, id: GuestId, table: TableId) -> List<Move> {
  parties.by_household(plan, parties.acquaintances(plan, id))
    .map((_, ids) => Move { movers: parties.company(plan, ids[0]), table })
}

// If part of a household is seated, the rest join it, where it is or at another table.
fn seat_latecomers(plan: Plan, party: [GuestId]) -> List<Move> {
  waiting = party.filter(id => not plan.seats.has(id))
  seated = party.filter(id => plan.seats.has(id)).group_by(id => plan.seats[id].table)
  if seated.is_empty() { return anywhere(plan, waiting) }
  seated.values().flat_map(company => anywhere(plan, company + copy waiting))
}

fn ways_to_squeeze_in(wedding: Wedding, move: Move) -> List<Idea> {
  plan = wedding.plan
  shortfall = move.shortfall(plan)
  var ideas = List<Idea>()
  if shortfall == 1 { ideas.push(:add_chair(move)) }
  if plan.tables[move.table].shape == :top { return ideas }
  for household, leavers in parties.by_household(plan, parties.seated_at(plan, move.table)) {
    if leavers.size < shortfall or household == plan.guests[move.movers[0]].household { continue }
    for table in refuges(wedding, leavers, move) {
      ideas.push(:make_room(move, Move { movers: leavers, table }))
    }
  }

  ideas
}

// Where a party could go to make room: the best table that has space, or the one the movers leave.
fn refuges(wedding: Wedding, leavers: [GuestId], move: Move) -> List<TableId> {
  elsewhere = wedding.plan.tables.keys().filter(table => table != move.table)
  best = welcome.best_table(wedding, leavers, elsewhere)
  vacated = wedding.plan.table_of(move.movers[0])
  elsewhere.filter(table => {
    best == table or (vacated == table and welcome.is_open_to(wedding.plan, leavers, table))
  })
}

fn for_empty_chairs(wedding: Wedding, table: TableId) -> List<Idea> {
  plan = wedding.plan
  takers = parties.by_household(plan, plan.unseated())
    .values()
    .filter(movers => welcome.is_open_to(plan, movers, table))

  seats = wedding.open_vacancies().map(vacancy => vacancy.seat).filter(seat => seat.table == table)
  takers.map(movers => Idea.move(Move { movers, table })) + [Idea.remove_chairs(seats)]
}
