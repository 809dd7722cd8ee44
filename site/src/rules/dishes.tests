import json
import ./concerns
import ./plan { Plan, Refusal }
import ./sketch { DrawnDinner, cancel, change, dinner, dish_named, id_of, rows_of }
import ./suggestions
import ./wedding { Wedding }
import ./welcome

fn names(plan: Plan) -> List<Text> { plan.menu.values().map(dish => Text(dish.name)) }

fn dish_of(wedding: Wedding, name: Str) -> Text? {
  wedding.plan.dish_name(wedding.plan.guests[id_of(wedding, name)])
}

test "a name is refused if it's another dish's, give or take capitals and spaces" {
  var wedding = dinner()
  (beef, risotto) = (dish_named(wedding, "Beef"), dish_named(wedding, "Risotto"))
  expect wedding.plan.add_dish(Dish { name: " beef " }) fails Refusal.dish_name_taken("Beef")
  expect wedding.plan.rename_dish(risotto, "BEEF") fails Refusal.dish_name_taken("Beef")
  wedding.plan.rename_dish(beef, "BEEF")
  expect names(wedding.plan) == ["BEEF", "Risotto", "Pasta"] and dish_of(wedding, "Bo") == "BEEF"
}

test "removing a dish clears it from its guests, and leaves the rest in order" {
  var wedding = dinner()
  wedding.plan.remove_dish(dish_named(wedding, "Beef"))
  _ = wedding.plan.add_dish(Dish { name: "Beef" })
  expect names(wedding.plan) == ["Risotto", "Pasta", "Beef"]
  expect ["Ada", "Bo", "Di", "Ed"].all(name => dish_of(wedding, name) is none)
  expect dish_of(wedding, "Abe") == "Risotto" and rows_of(wedding.plan) == rows_of(dinner().plan)
}

test "a change of age clears only a dish that it rules out" {
  var wedding = dinner()
  change(edit wedding, "Ali", it => it.age = :adult)
  change(edit wedding, "Abe", it => it.age = :child)
  change(edit wedding, "Ada", it => it.age = :baby)
  expect ["Ali", "Abe", "Ada"].map(name => dish_of(wedding, name) else "-") == ["-", "Risotto", "-"]
  expect wedding.plan.guests[id_of(wedding, "Ada")].dietary_note == "No nuts"
}

test "a dish and a note outlast canceling" {
  var wedding = dinner()
  cancel(edit wedding, "Ada")
  change(edit wedding, "Ada", it => it.reply = :attending)
  expect wedding.plan.guests == dinner().plan.guests
}

test "a saved plan isn't loaded if a dish breaks a rule" {
  saved = json.encode(dinner().plan)
  expect json.try_decode<Plan>(saved) == dinner().plan
  expect json.try_decode<Plan>(saved.replace(`"child"`, `"adult"`)) is none
  expect json.try_decode<Plan>(saved.replace("Risotto", "beef")) is none
}

// The flags, and the seats after each repair of the first, and after Seat all.
fn advice_for(wedding: Wedding) -> (List<concerns.Concern>, List<List<Text>>) {
  flags = concerns.outstanding(wedding)
  offers = flags.first_items(1).flat_map(flag => suggestions.for_concern(wedding, flag))
  repairs = offers.map(it => copy it.repair) + [welcome.seat_everyone(wedding)].filter_map(it => it)
  (flags, repairs.map(repair => rows_of(repair.after)))
}

test "dishes and notes change no seat, flag or repair" (drawn: DrawnDinner) {
  (with_meals, without) = (drawn.wedding(), drawn.seating.wedding())
  expect with_meals.plan.seats == without.plan.seats
    and advice_for(with_meals) == advice_for(without)
}
