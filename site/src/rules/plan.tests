import json
import ./tables { ChairCount }

fn guest(name: Str) -> Guest { Guest { first_name: "{name}", household: HouseholdId(1) } }

fn oak(chairs: ChairCount) -> Table { Table { name: "Oak", shape: :round, chairs, x: 0, y: 0 } }

// Ada is on chair 0 of four, Ben is on chair 3, and Cleo is unseated.
fn three_guests() -> (Plan, TableId, GuestId, GuestId, GuestId) {
  var plan = Plan()
  table = plan.add_table(oak(4))
  (ada, ben) = (plan.add_guest(guest("Ada")), plan.add_guest(guest("Ben")))
  cleo = plan.add_guest(guest("Cleo"))
  plan.sit(ada, Seat { table, chair: 0 })
  plan.sit(ben, Seat { table, chair: 3 })
  (plan, table, ada, ben, cleo)
}

test "sitting on a taken chair trades places" {
  var (plan, table, ada, ben, cleo) = three_guests()
  plan.sit(ada, Seat { table, chair: 3 })
  expect plan.seats[ada].chair == 3 and plan.seats[ben].chair == 0
  plan.sit(cleo, Seat { table, chair: 0 })
  expect plan.unseated() == [ben]
}

test "a pinned guest can't be moved, displaced or lose their chair to a smaller table" {
  var (plan, table, _, ben, cleo) = three_guests()
  plan.set_pinned(ben, true)
  expect plan.sit(ben, Seat { table, chair: 1 }) fails Refusal.pinned(_)
  expect plan.sit(cleo, Seat { table, chair: 3 }) fails Refusal.pinned(_)
  expect plan.unseat(ben) fails Refusal.pinned(_)
  expect plan.change_table(table, oak(3)) fails Refusal.pinned(_)
  plan.set_pinned(ben, false)
  plan.change_table(table, oak(3))
  expect plan.unseated() == [ben, cleo]
}

test "a guest who cancels gives up their chair and their pin, and comes back unseated" {
  var (plan, table, ada, _, cleo) = three_guests()
  plan.set_pinned(ada, true)
  plan.change_guest(ada, Guest { ..guest("Ada"), reply: :declined })
  expect plan.occupant(Seat { table, chair: 0 }) is none and plan.pinned.is_empty()
  expect plan.unseated() == [cleo]
  plan.change_guest(ada, guest("Ada"))
  expect plan.unseated() == [ada, cleo]
}

test "a baby is refused a chair, and isn't waiting for one" {
  var (plan, table, _, _, cleo) = three_guests()
  baby = plan.add_guest(Guest { ..guest("Dot"), age: :baby })
  expect plan.sit(baby, Seat { table, chair: 1 }) fails Refusal.needs_no_chair(_)
  expect plan.unseated() == [cleo]
}

test "removing a table unseats its guests" {
  var (plan, table, ada, ben, cleo) = three_guests()
  plan.set_pinned(ada, true)
  plan.remove_table(table)
  expect plan.unseated() == [ada, ben, cleo]
  expect plan.sit(ada, Seat { table, chair: 0 }) fails Refusal.gone
}

test "a saved plan is read back, unless it has been edited to break a rule" {
  (plan, _, _, _, _) = three_guests()
  saved = json.encode(plan)
  expect json.try_decode<Plan>(saved) == plan
  expect json.try_decode<Plan>(saved.replace(`"chair":3`, `"chair":0`)) is none
  expect json.try_decode<Plan>(saved.replace(`"chair":3`, `"chair":4`)) is none
}
