import ./rules/typed_list

test "two guests with one first name are told apart" {
  var plan = Plan()
  typed_list.add_households(edit plan, typed_list.read_lines("Sam Li, Jo Li, Sam Ek", :attending))
  expect short_names(plan, plan.guests.keys()) == "Sam Li, Jo and Sam Ek"
}

expect capitalized("élan") == "Élan" and capitalized("") == ""
