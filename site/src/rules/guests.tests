fn guest(first_name: Name, last_name: Str) -> Guest {
  Guest { first_name, last_name, household: HouseholdId(1) }
}

test "only a guest who is coming, and isn't a baby, needs a chair" {
  ada = guest("Ada", "Okafor")
  expect ada.needs_chair() and Guest { ..ada, age: :child }.needs_chair()
  expect not Guest { ..ada, age: :baby }.needs_chair()
  expect not Guest { ..ada, reply: :awaited }.needs_chair()
  expect not Guest { ..ada, reply: :declined }.needs_chair()
}

test "a party is named after its members" {
  (ada, ben, cleo) = (guest("Ada", "Okafor"), guest("Ben", "Okafor"), guest("Cleo", "Okafor"))
  (dev, gran) = (guest("Dev", "Shah"), guest("Gran", ""))
  expect party_name([gran]) == "Gran"
  expect party_name([ada, ben]) == "Ada & Ben Okafor"
  expect party_name([ada, dev]) == "Ada Okafor & Dev Shah"
  expect party_name([ada, ben, cleo]) == "the Okafor family"
  expect party_name([ada, ben, dev]) == "Ada Okafor's party"
  expect party_name([gran, gran, gran]) == "Gran's party"
}

expect in_words([]) == "" and in_words(["Ann"]) == "Ann"
expect in_words(["Ann", "Bo", "Cy"]) == "Ann, Bo and Cy"
