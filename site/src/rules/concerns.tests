import ./suggestions
import ./welcome
import ./sketch { Drawn, Few, Twelfth, cancel, id_of, sketch, table_named, with_feud }

fn household(initial: u8) -> HouseholdId { HouseholdId(Int(initial)) }

test "a good plan has no concerns, and nor has an empty one" {
  expect find(sketch(["Ada Ali- Bo1 Cy1 _ Abe"], unseated: "Ari~")) == []
  expect find(Wedding {}) == []
}

test "a guest is lonely without a housemate or a friend at their own table" {
  wedding = sketch(["Ada1 Abe Bo2 Cy13", "Di2 Eve2"])
  expect find(wedding) == [:lonely(id_of(wedding, "Bo"), table_named(wedding, "Oak"))]
}

test "a child needs an adult of their own household, and a brother or a friend won't do" {
  wedding = sketch(["Ali-1 Amy- Bo1", "Ada Abe"])
  oak = table_named(wedding, "Oak")
  expect find(wedding) == [
    :child_alone(id_of(wedding, "Ali"), oak),
    :child_alone(id_of(wedding, "Amy"), oak),
    :split(household('A')),
  ]
}

test "a feud is flagged at one table and at adjoining tables, and not beyond" {
  calm = sketch(["Ada1 Bo1", "Cy1 Di1", "Eve1 Flo1"])
  (ada, bo, cy) = (id_of(calm, "Ada"), id_of(calm, "Bo"), id_of(calm, "Cy"))
  expect find(with_feud(calm, "Ada", "Bo")) == [:feud(ada, bo, :same_table)]
  expect find(with_feud(calm, "Cy", "Ada")) == [:feud(cy, ada, :adjoining_tables)]
  expect find(with_feud(calm, "Ada", "Eve")) == []
}

test "a feud with a baby is flagged at the table where the baby is held" {
  calm = sketch(["Ada1 Bo1", "Cy1 Di1", "Eve1 Flo1"], unseated: "Ari~")
  (ari, bo, cy) = (id_of(calm, "Ari"), id_of(calm, "Bo"), id_of(calm, "Cy"))
  expect find(with_feud(calm, "Ari", "Bo")) == [:feud(ari, bo, :same_table)]
  expect find(with_feud(calm, "Cy", "Ari")) == [:feud(cy, ari, :adjoining_tables)]
  expect find(with_feud(calm, "Ari", "Eve")) == []
}

test "a household may be scattered round a table, or still waiting" {
  expect find(sketch(["Ada Bo1 Abe Cy1"])) == [:scattered(household('A'))]
  expect find(sketch(["Ada Abe _"], unseated: "Amy")) == [:waiting(household('A'))]
}

test "a cancellation can leave a baby without a lap, as well as an empty chair" {
  var wedding = sketch(["Ada1 Bo1 Cy1"], unseated: "Ari~")
  cancel(edit wedding, "Ada")
  expect find(wedding)
    == [:no_lap(id_of(wedding, "Ari")), :empty_chairs(table_named(wedding, "Oak"), 1)]
}

test "a concern that's waved away stays quiet until it has been settled and comes back" {
  var wedding = sketch(["Ada Bo1 Cy1 _"], unseated: "Abe")
  lonely = Concern.lonely(id_of(wedding, "Ada"), table_named(wedding, "Oak"))
  wave_away(edit wedding, lonely)
  forget_settled(edit wedding)
  expect not outstanding(wedding).has(lonely)

  abe = id_of(wedding, "Abe")
  wedding.plan.sit(abe, tables.Seat { table: table_named(wedding, "Oak"), chair: 3 })
  forget_settled(edit wedding)
  wedding.plan.unseat(abe)
  expect outstanding(wedding).has(lonely)
}

// Whether some stretch of chairs has this household's guests on it, and nobody else or gap.
fn sits_in_one_stretch(plan: Plan, household: HouseholdId, table: TableId) -> Bool {
  marks = List.filled_by(plan.tables[table].chairs, chair => {
    occupant = plan.occupant(tables.Seat { table, chair })
    if occupant is some(id) and plan.guests[id].household == household { "x" } else { "." }
  })

  round = marks.join("").repeat(if plan.tables[table].shape == :top { 1 } else { 2 })
  round.contains("x".repeat(marks.count(mark => mark == "x")))
}

test "a household is scattered just when it's at one table, but not in one stretch" (drawn: Drawn) {
  wedding = drawn.wedding()
  (plan, found) = (wedding.plan, find(wedding))
  for number in 0..=3 {
    at = plan.tables.keys().filter(table => {
      plan.seats.any((id, seat) => seat.table == table and Int(plan.guests[id].household) == number)
    })

    expect found.has(:scattered(HouseholdId(number)))
      == (at is [table] and not sits_in_one_stretch(plan, HouseholdId(number), table))
  }
}

test "each table is flagged for the chairs that were given up there" (drawn: Drawn) {
  (before, after) = (Drawn { ..drawn, canceled: [none; 3] }.wedding().plan, drawn.wedding())
  expected = before.tables.keys().filter_map(table => {
    lost = before.seats.count((id, seat) => seat.table == table and not after.plan.seats.has(id))
    if lost > 0 { Concern.empty_chairs(table, lost) } else { none }
  })

  expect Set.of(find(after).filter(it => it is :empty_chairs(_, _))) == Set.of(expected)
}

// The page keys its list by them.
test "no concern is listed twice" (drawn: Drawn) {
  found = find(drawn.wedding())
  expect Set.of(found).size == found.size
}

// The rest of this file compares what's waved away with a model, which keeps the whole plan as it
// was at the time.
type Waved = Map<Concern, Plan>

fn comes_back(concern: Concern, then: Plan, now: Plan) -> Bool {
  match concern {
    :child_alone(_, table) => parties.seated_at(then, table)
      .any(id => then.guests[id].age == :adult and not parties.seated_at(now, table).has(id))
    :split(household) => {
      (were, are) = (seated_members(then, household), seated_members(now, household))
      still = were.filter(id => are.has(id))
      Set.of(are.map(id => now.seats[id].table)).size
          > Set.of(were.map(id => then.seats[id].table)).size
        or still.any(
          one => still.any(
            other => then.table_of(one) == then.table_of(other)
              and now.table_of(one) != now.table_of(other)
          )
        )
    }
    else => false
  }
}

fn seated_members(plan: Plan, household: HouseholdId) -> List<GuestId> {
  plan.seats.keys().filter(id => plan.guests[id].household == household)
}

fn wave_all_away(edit wedding: Wedding, edit waved: Waved) {
  for concern in outstanding(wedding)
      .filter(it => it is :child_alone(_, _) | :split(_) | :lonely(_, _)) {
    wave_away(edit wedding, concern)
    waved[concern] = copy wedding.plan
  }
}

type Step =
  | sit(chair: Twelfth)
  | unseat
  | cancel
  | remove
  | join(household: Few)
  | become(guests.Age)
  | wave_all_away

fn Step.take(self, edit wedding: Wedding, edit waved: Waved, id: GuestId) {
  guest = copy wedding.plan.guests[id]
  match self {
    :sit(chair) => wedding.plan.sit(id, tables.Seat {
      table: wedding.plan.tables.keys()[chair % 3],
      chair: chair / 3,
    })
    :unseat => wedding.plan.unseat(id)
    :cancel => wedding.change_guest(id, Guest { ..guest, reply: :declined })
    :remove => wedding.remove_guest(id)
    :join(household) =>
      wedding.change_guest(id, Guest { ..guest, household: HouseholdId(household) })
    :become(age) => wedding.change_guest(id, Guest { ..guest, age })
    :wave_all_away => wave_all_away(edit wedding, edit waved)
  }
}

test "a flag that's waved away comes back just when the model says" (
  drawn: Drawn,
  steps: [(Step, Twelfth); 10],
) {
  var wedding = drawn.wedding(), waved = Waved()
  ids = wedding.plan.guests.keys()
  wave_all_away(edit wedding, edit waved)
  for (step, who) in steps {
    if not wedding.plan.guests.has(ids[who]) { continue }
    step.take(edit wedding, edit waved, ids[who]) catch _ { continue }
    forget_settled(edit wedding)
    found = find(wedding)
    waved.retain(
      (concern, then) => found.has(concern) and not comes_back(concern, then, wedding.plan)
    )
    expect outstanding(wedding) == found.filter(concern => not waved.has(concern))
    expect wedding.waved_away.size == waved.size
  }
}

test "neither a repair nor Seat all would bring such a flag back" (drawn: Drawn, leaver: Twelfth) {
  set_time_limit(120s)
  var wedding = drawn.wedding(), waved = Waved()
  wave_all_away(edit wedding, edit waved)
  wedding.plan.unseat(wedding.plan.guests.keys()[leaver]) catch _ { return }
  forget_settled(edit wedding)
  repairs = outstanding(wedding)
      .flat_map(it => suggestions.for_concern(wedding, it))
      .map(it => copy it.repair)
    + [welcome.seat_everyone(wedding)].filter_map(it => copy it)
  for repair in repairs {
    left = find(Wedding { ..wedding, plan: repair.after })
    expect not wedding.waved_away.keys()
      .any(it => left.has(it) and comes_back(it, waved[it], repair.after))
  }
}
