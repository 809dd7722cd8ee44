// Lets a test draw a wedding in a line or two.
import ./dishes { Dish, DishId }
import ./guests { Age, Guest, GuestId, HouseholdId }
import ./parties
import ./plan { Plan }
import ./tables { ChairCount, Coordinate, Seat, Shape, Table, TableId }
import ./wedding { Feud, Wedding }

const table_names: List<Text> = ["Oak", "Elm", "Ash", "Yew", "Fir"]

// Each of `rows` is a round table. They stand in a line, where each adjoins only its neighbors.
// A word is a guest, or "_" for an empty chair. Guests with the same initial are a household.
// After a name, "!" pins the guest, "-" makes them a child, "~" a baby, and each digit is a circle.
pub fn sketch(rows: [Str], unseated: Str = "") -> Wedding {
  var plan = Plan()
  for at, row in rows {
    words = row.words().list()
    table = plan.add_table(Table {
      name: table_names[at],
      shape: :round,
      chairs: ChairCount.of(words.size) else panic("a table needs a chair"),
      x: Coordinate.of(at * 260) else panic("too many tables"),
      y: 0,
    })

    for chair, word in words {
      if word == "_" { continue }
      id = plan.add_guest(guest_from(word))
      plan.sit(id, Seat { table, chair }) catch _ { panic("{word} can't have a chair") }
      plan.set_pinned(id, word.has('!'))
    }
  }

  for word in unseated.words() { _ = plan.add_guest(guest_from(word)) }
  Wedding { plan }
}

fn guest_from(word: Str) -> Guest {
  letters = word.bytes.count(byte => byte is 'a'..='z' | 'A'..='Z')
  Guest {
    first_name: "{word.first_bytes(letters)}",
    household: HouseholdId(Int(word[0])),
    age: if word.has('-') { Age.child } else if word.has('~') { :baby } else { :adult },
    circles: word.bytes.filter(byte => byte.is_digit()).map(byte => "Circle {Char(byte)}"),
  }
}

// The opposite of `sketch`, with names alone.
pub fn rows_of(plan: Plan) -> List<Text> {
  plan.tables.keys().map(table => {
    parties.row(plan, table)
      .map(chair => "{plan.guests.get(chair else return "_")?.first_name else ""}")
      .join(" ")
  })
}

pub fn id_of(wedding: Wedding, name: Str) -> GuestId {
  ids = wedding.plan.guests.keys()
  copy ids.first_where(id => wedding.plan.guests[id].first_name == name) else panic("no {name}")
}

pub fn table_named(wedding: Wedding, name: Str) -> TableId {
  ids = wedding.plan.tables.keys()
  copy ids.first_where(id => wedding.plan.tables[id].name == name) else panic("no {name}")
}

pub fn with_feud(take wedding: Wedding, one: Str, other: Str) -> Wedding {
  wedding.keep_apart(Feud { one: id_of(wedding, one), other: id_of(wedding, other) })
  wedding
}

pub fn with_top_table(take wedding: Wedding, name: Str) -> Wedding {
  id = table_named(wedding, name)
  wedding.plan.change_table(id, Table { ..wedding.plan.tables[id], shape: :top })
  wedding
}

// Each pair is some first names, and the last name that they share.
pub fn with_last_names(take wedding: Wedding, families: [(Str, Str)]) -> Wedding {
  for (names, last_name) in families {
    for name in names.words() { change(edit wedding, name, it => it.last_name = last_name) }
  }

  wedding
}

pub fn cancel(edit wedding: Wedding, name: Str) {
  id = id_of(wedding, name)
  wedding.change_guest(id, Guest { ..wedding.plan.guests[id], reply: :declined })
}

pub fn change(edit wedding: Wedding, name: Str, make_change: fn(edit Guest)) {
  id = id_of(wedding, name)
  var guest = copy wedding.plan.guests[id]
  make_change(edit guest)
  wedding.change_guest(id, guest)
}

pub fn dish_named(wedding: Wedding, name: Str) -> DishId {
  wedding.plan.dish_named(name) else panic("no {name}")
}

// The wedding that the tests of meals start from. Amy is a baby, on Abe's lap.
pub fn dinner() -> Wedding {
  var wedding = sketch(["Ada Abe Ali- _", "Bo _ Bea _"], unseated: "Amy~ Cy Di Ed")
  wedding.couple = "Sam & Alex"
  beef = wedding.plan.add_dish(Dish { name: "Beef" })
  risotto = wedding.plan.add_dish(Dish { name: "Risotto" })
  pasta = wedding.plan.add_dish(Dish { name: "Pasta", is_for_children: true })
  details: List<(Str, Str, DishId?, Str)> = [
    ("Ada", "Lee", beef, "No nuts"), ("Abe", "Lee", risotto, ""), ("Ali", "Lee", pasta, ""),
    ("Amy", "Lee", none, "No egg"), ("Bo", "Ray", beef, ""), ("Bea", "Ray", none, ""),
    ("Cy", "Fox", risotto, "Vegan"), ("Di", "Orr", beef, ""), ("Ed", "Hale", beef, ""),
  ]

  for (name, last_name, dish, dietary_note) in details {
    change(edit wedding, name, it => it = Guest { ..it, last_name, dish, dietary_note })
  }

  abe = id_of(wedding, "Abe")
  change(edit wedding, "Amy", it => it.lap = abe)
  change(edit wedding, "Di", it => it.reply = :awaited)
  cancel(edit wedding, "Ed")
  wedding
}

// The wedding that the tests of the checklist start from. Ali, the Lees and Cy are flagged.
pub fn first_draft() -> Wedding {
  var wedding = sketch(["Ada Abe Cy1 _", "Ali- Bo1 Bea _", "Gus Gwen _ _"], unseated: "Di")
  wedding.couple = "Sam & Alex"
  with_last_names(wedding, [
    ("Ada Abe Ali", "Lee"), ("Bo Bea", "Ray"), ("Cy", "Fox"), ("Di", "Orr"), ("Gus Gwen", "Hale"),
  ])
}

// Few of everything, so that households, circles and feuds overlap.
pub type Few = Int where 0 <= it <= 3
pub type Twelfth = Int where 0 <= it <= 11

pub data DrawnGuest {
  household: Few,
  circle: Few,
  age: Few,
  lap: Twelfth?,
  chair: Twelfth,
  is_pinned: Bool,
}

// A wedding for a test to generate, since a Plan can't be.
pub data Drawn {
  shapes: [Shape; 3],
  guests: [DrawnGuest; 12],
  feuds: [(Twelfth, Twelfth); 3],
  canceled: [Twelfth?; 3],
  awaited: Twelfth?,
}

// It has three tables of four or five. A guest whose chair is taken is left waiting.
pub fn Drawn.wedding(self) -> Wedding {
  var wedding = sketch(["_ _ _ _ _", "_ _ _ _", "_ _ _ _"])
  tables = wedding.plan.tables.keys()
  for at, table in tables {
    wedding.plan.change_table(table, Table { ..wedding.plan.tables[table], shape: @shapes[at] })
  }

  ids = @guests.map(_ => wedding.plan.add_guest(guest_from("Z")))
  for at, drawn in @guests {
    wedding.change_guest(ids[at], Guest {
      first_name: "{Char(u8('A' + drawn.household))}{at}",
      household: HouseholdId(drawn.household),
      age: [Age.adult, :adult, :child, :baby][drawn.age],
      reply: if @awaited == at { :awaited } else { :attending },
      circles: if drawn.circle == 0 { [] } else { ["Circle {drawn.circle}"] },
      lap: drawn.lap.map(adult => ids[adult]),
    })

    seat = Seat { table: tables[drawn.chair % 3], chair: drawn.chair / 3 }
    if wedding.plan.is_free_to_move(ids[at]) and wedding.plan.is_empty_chair(seat) {
      wedding.plan.sit(ids[at], seat)
      wedding.plan.set_pinned(ids[at], drawn.is_pinned and drawn.circle == 1)
    }
  }

  for (one, other) in @feuds {
    if one != other {
      wedding.keep_apart(Feud { one: ids[one], other: ids[other] })
    }
  }

  for at in @canceled.filter_map(it => it) {
    wedding.change_guest(ids[at], Guest { ..wedding.plan.guests[ids[at]], reply: :declined })
  }

  wedding
}

// A drawn wedding with three dishes, the last of which is for children. Any guest may ask for any.
pub data DrawnDinner { seating: Drawn, dishes: [Few; 12], notes: [Few; 12] }

pub fn DrawnDinner.wedding(self) -> Wedding {
  var wedding = @seating.wedding()
  menu = ["Beef", "Risotto", "Pasta"].map(name => {
    wedding.plan.add_dish(Dish { name: "{name}", is_for_children: name == "Pasta" })
  })

  for at, id in wedding.plan.guests.keys() {
    wedding.plan.change_guest(id, Guest {
      ..wedding.plan.guests[id],
      dish: menu.get(@dishes[at]),
      dietary_note: ["", "", "No nuts", "Vegan"][@notes[at]],
    })
  }

  wedding
}
