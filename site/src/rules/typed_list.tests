fn names_in(text: Str) -> List<Text> {
  read_households(text, :attending).map(members => {
    members.map(it => "{it.first_name}/{it.last_name}/{it.age.name}").join(" ")
  })
}

test "a line is a household, whose members share a last name unless they have their own" {
  expect names_in("Ada & Ben Okafor, Cleo (Child), Dot (baby)\n\n , \nGran")
    == ["Ada/Okafor/adult Ben/Okafor/adult Cleo/Okafor/child Dot/Okafor/baby", "Gran//adult"]
  expect names_in("Mary Jane Li and Eva van der Berg")
    == ["Mary Jane/Li/adult Eva/van der Berg/adult"]
}

test "a row that's pasted from a spreadsheet is one guest" {
  expect names_in("Ada\tOkafor\r\nBo\tLi") == ["Ada/Okafor/adult", "Bo/Li/adult"]
}

test "each household is added apart from the others, with its circles and its reply" {
  var plan = Plan()
  add_households(
    edit plan,
    read_households("Ada, Ben #Old choir # Work\nCy #old CHOIR #", :awaited),
  )
  added = plan.guests.values()
  expect added.map(it => Int(it.household)) == [1, 1, 2]
  expect added.map(it => it.circles.join("+")) == ["Old choir+Work", "Old choir+Work", "Old choir"]
  expect added.all(it => it.reply == :awaited)
}

test "any text can be read" (text: Text) { _ = read_households(text, :attending) }

test "an age counts without a space before it" {
  expect names_in("Ada Okafor, Cleo(child), Dot(Baby)")
    == ["Ada/Okafor/adult Cleo/Okafor/child Dot/Okafor/baby"]
}
