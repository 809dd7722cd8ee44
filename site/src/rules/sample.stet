// The wedding that a first visit shows. It's nearly done, and has a few things left to put right.
import ./dishes { Dish }
import ./guests { Guest, GuestId, Name }
import ./plan { Plan }
import ./tables { Coordinate, Shape, Table }
import ./typed_list
import ./wedding { Feud, Wedding }

const coming = """
  Ingrid & Lars Lindqvist #Nora's family
  Nora Lindqvist & Theo Adeyemi #Nora's family #Theo's family
  Funmi & Dele Adeyemi #Theo's family
  Astrid Lindqvist #Nora's family
  Erik & Maja Holm, Ebba (child), Nils (baby) #Nora's family
  Sven & Karin Ek #Nora's family #Work
  Gunnar Berg #Nora's family #Choir
  Bisi & Kunle Okafor, Tayo (child), Simi (child) #Theo's family
  Yemi Adeyemi #Theo's family
  Rose & Frank Doyle #Theo's family
  Priya & Dev Shah #University
  Tom Reilly #University
  Mei Chen #University #Work
  Jonas & Elif Weber #University
  Cal Murray #University #Climbing
  Zoe Park #University
  Hattie & Will Price #Choir
  Omar Haddad #Choir
  Lucy & Bea Moreau #Choir
  Marta & Luis Silva, Inês (child) #Climbing
  Kit Lowe #Climbing
  Hana Sato #Climbing #Work
  Felix Grant #Climbing
  Anna & Piet de Vries #Work
  Ravi Nair #Work
  Sam Ortiz & Jo Baker #Work
  Iris Novak #Choir
  """

const awaited = """
  Ade & Grace Bello #Theo's family
  Noor Aziz #University
  """

const beef_eaters = """
  Lars Theo Dele Erik Sven Gunnar Kunle Yemi Frank Tom Jonas Cal Will Luis Felix Piet Sam Ade
  """

const salmon_eaters = "Ingrid Nora Funmi Astrid Maja Karin Bisi Rose Mei Elif Omar Marta Hana Anna"

const dietary_notes: List<(Text, Text)> = [
  ("Astrid", "Soft food, please"),
  ("Nils", "Brings his own food, to be warmed"),
  ("Tayo", "Severe nut allergy"),
  ("Priya", "Vegetarian, no egg"),
  ("Omar", "Halal, no alcohol in sauces"),
  ("Lucy", "No gluten"),
  ("Iris", "Vegan"),
]

pub fn sample() -> Wedding {
  build() catch _ { panic("the sample wedding breaks a rule") }
}

fn build() -> Wedding {
  var plan = Plan()
  typed_list.add_households(edit plan, typed_list.read_lines(coming, :attending))
  typed_list.add_households(edit plan, typed_list.read_lines(awaited, :awaited))
  lay(edit plan, "Top table", :top, 0, -210, "Ingrid Lars Nora Theo Funmi Dele")
  lay(edit plan, "Juniper", :round, -250, 0, "Astrid Erik Maja Ebba Sven Karin _ _")
  lay(edit plan, "Willow", :round, 0, 0, "Bisi Tayo Simi Kunle Yemi Rose Frank _")
  lay(edit plan, "Rowan", :round, 250, 0, "Priya Dev Tom Mei Jonas Elif Cal Zoe")
  lay(edit plan, "Hazel", :round, -250, 250, "Gunnar Hattie Will Omar Lucy Bea _ _")
  lay(edit plan, "Maple", :round, 0, 250, "Marta Luis Inês Kit Hana _ _ _")
  lay(edit plan, "Linden", :round, 250, 250, "Anna Piet Ravi Felix _ _ _ _")
  for name in "Ingrid Lars Nora Theo Funmi Dele Astrid".words() {
    plan.set_pinned(named(plan, name), true)
  }

  serve(edit plan, Dish { name: "Roast beef" }, beef_eaters)
  serve(edit plan, Dish { name: "Salmon" }, salmon_eaters)
  serve(edit plan, Dish { name: "Risotto" }, "Priya Dev Zoe Hattie Lucy Bea Ravi Iris")
  serve(edit plan, Dish { name: "Meatballs", is_for_children: true }, "Ebba Tayo Simi")
  for (name, dietary_note) in dietary_notes {
    id = named(plan, name)
    plan.change_guest(id, Guest { ..plan.guests[id], dietary_note })
  }

  feuds = [
    Feud {
      one: named(plan, "Gunnar"),
      other: named(plan, "Sven"),
      note: "The summer house, still",
    },
    Feud { one: named(plan, "Tom"), other: named(plan, "Hana"), note: "They broke up in May" },
  ]

  Wedding { couple: "Nora & Theo", plan, feuds }
}

// Adds a table with a chair for each of `names`, where "_" is an empty one.
fn lay(edit plan: Plan, name: Name, shape: Shape, x: Coordinate, y: Coordinate, names: Str) {
  sitters = names.words().list()
  table = plan.add_table(Table { name, shape, chairs: sitters.size, x, y })
  for chair, sitter in sitters {
    if sitter != "_" { plan.sit(named(plan, sitter), tables.Seat { table, chair }) }
  }
}

// Adds a dish to the menu, as the choice of each of `names`.
fn serve(edit plan: Plan, dish: Dish, names: Str) {
  chosen = plan.add_dish(dish)
  for name in names.words() {
    id = named(plan, name)
    plan.change_guest(id, Guest { ..plan.guests[id], dish: chosen })
  }
}

fn named(plan: Plan, first_name: Str) -> GuestId {
  for id, guest in plan.guests {
    if guest.first_name == first_name { return id }
  }

  panic("the sample has nobody called {first_name}")
}
