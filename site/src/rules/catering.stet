// What the caterer is told. Like the rest of the paper, it's all worked out from a Plan.
import json { Json }
import ./alphabet
import ./dishes
import ./guests { Age, Guest, GuestId }
import ./parties
import ./place_cards
import ./plan { Plan }
import ./seating_list
import ./tables { Seat, Table, TableId }

// On paper, chairs are numbered from 1.
pub data Place is Json { table: Text, chair: Int }

// One guest. A baby's place is their adult's, and `place` is none for anyone who isn't seated.
pub data Line is Json {
  name: Text,
  age: Age,
  place: Place?,
  dish: Text?,
  note: Text,
  sort_key: Text,  // This isn't printed. It keeps a guest's place in the changes once they've gone.
}

// What a total counts. The caterer knows a dish only by its name.
pub type Heading = dish(Text) | not_chosen | age(Age)

pub fn Heading.label(self) -> Text {
  match self {
    :dish(name) => name
    :not_chosen => dishes.not_chosen
    :age(:adult) => "Adults"
    :age(:child) => "Children"
    :age(:baby) => "Babies"
  }
}

// The lines of everyone who is coming, in the seating list's order, and their totals.
pub data Order is Json { lines: Map<GuestId, Line>, totals: Map<Heading, Int> }

// One table's part of the sheet. `counts` leaves out the dishes that nobody there is having.
pub data Section { key id: TableId, table: Table, guests: List<GuestId>, counts: Map<Heading, Int> }

pub data Overview { order: Order, awaited: Int, sections: List<Section>, unseated: List<GuestId> }

pub fn order(plan: Plan) -> Order {
  claim is_true_order(plan, result)

  lines = lines_of(plan)
  headings = dish_headings(plan) + Age.all.map(age => Heading.age(age))
  Order { lines, totals: add_up(headings, lines.values()) }
}

// Everyone who is coming has a line, nobody else has, and the totals are the sums of those lines.
pub spec fn is_true_order(plan: Plan, order: Order) -> Bool {
  (every id: GuestId { order.lines.has(id) == is_coming(plan, id) })
    and (every id, line in order.lines { is_true_line(plan, id, line) })
    and (every heading: Heading { order.totals.has(heading) == is_listed(plan, heading) })
    and every heading, total in order.totals { total == sum_of(heading, order.lines.values()) }
}

spec fn is_coming(plan: Plan, id: GuestId) -> Bool {
  plan.guests.get(id) is some(guest) and guest.reply == :attending
}

spec fn is_listed(plan: Plan, heading: Heading) -> Bool {
  heading is not :dish(name) or any _, dish in plan.menu { dish.name == name }
}

spec fn sum_of(heading: Heading, lines: [Line]) -> Int {
  match heading {
    :dish(name) => lines.count(line => line.dish == some(name))
    :not_chosen => lines.count(line => line.dish is none and line.age != :baby)
    :age(age) => lines.count(line => line.age == age)
  }
}

// A line has its guest's own name, age, dish and note, and the chair that they're on or held at.
spec fn is_true_line(plan: Plan, id: GuestId, line: Line) -> Bool {
  guest = plan.guests.get(id) else return false
  line.name == place_cards.name_on_card(guest)
    and line.age == guest.age
    and line.note == guest.dietary_note
    and (match guest.dish {
      some(dish) => line.dish == some(plan.menu[dish].name)
      none => line.dish is none
    })
    and if guest.age == :baby {
      (any adult, _ in plan.guests {
        parties.holds(plan, adult, guest) and is_chair_of(plan, adult, line.place)
      })
        or (line.place is none
          and every adult, _ in plan.guests { not parties.can_hold(plan, adult, guest) })
    } else {
      is_chair_of(plan, id, line.place)
    }
}

spec fn is_chair_of(plan: Plan, id: GuestId, place: Place?) -> Bool {
  seat = plan.seats.get(id) else return place is none
  place is some(it) and it.table == plan.tables[seat.table].name and it.chair == seat.chair + 1
}

fn lines_of(plan: Plan) -> Map<GuestId, Line> {
  claim every id: GuestId { result.has(id) == is_coming(plan, id) }
  claim every id, line in result { is_true_line(plan, id, line) }

  Map.of(seating_list.of(plan), entry => (entry.guest, line_for(plan, entry.guest)))
}

fn line_for(plan: Plan, id: GuestId) -> Line {
  claim if is_coming(plan, id) { is_true_line(plan, id, result) }

  guest = plan.guests[id]
  Line {
    name: guest.full_name(),
    age: guest.age,
    place: seat_of(plan, id)
      .map(seat => Place { table: plan.tables[seat.table].name, chair: seat.chair + 1 }),
    dish: plan.dish_name(guest),
    note: guest.dietary_note,
    sort_key: alphabet.sort_key(guest),
  }
}

fn seat_of(plan: Plan, id: GuestId) -> Seat? { plan.seats.get(try parties.sitter(plan, id)) }

fn dish_headings(plan: Plan) -> List<Heading> {
  claim every heading: Heading {
    result.has(heading) == (heading is not :age(_) and is_listed(plan, heading))
  }

  plan.menu.values().map(dish => Heading.dish(dish.name)) + [Heading.not_chosen]
}

fn add_up(headings: [Heading], lines: [Line]) -> Map<Heading, Int> {
  claim every heading: Heading { result.has(heading) == headings.has(heading) }
  claim every heading, total in result { total == sum_of(heading, lines) }

  Map.of(headings, heading => (heading, lines.count(line => line.comes_under(heading))))
}

fn Line.comes_under(self, heading: Heading) -> Bool {
  match heading {
    :dish(name) => @dish == name
    :not_chosen => @age != :baby and @dish is none
    :age(age) => @age == age
  }
}

// The caterer's sheet.
pub fn overview(plan: Plan) -> Overview {
  claim is_true_order(plan, result.order)
  claim result.awaited == plan.guests.values().count(guest => guest.reply == :awaited)

  // Each table is there once, in the order added, and everyone who is coming is under just one.
  claim result.sections.map(section => section.id) == plan.tables.keys()
  claim every section in result.sections { is_true_section(plan, result.order, section) }
  claim are_those_at(plan, none, result.unseated)

  // So nobody who is coming goes without a plate, and nobody else is cooked for.
  claim every id: GuestId {
    is_coming(plan, id)
      == (result.unseated.has(id) or any section in result.sections { section.guests.has(id) })
  }

  whole = order(plan)
  found = Map.of(whole.lines.keys(), id => (id, parties.whereabouts(plan, id)))
  prove every id: GuestId { found.has(id) == is_coming(plan, id) }
  prove every id, table in found { table == parties.whereabouts(plan, id) }
  sections = plan.tables.keys().map(id => section_for(plan, whole, id, found_at(found, id)))
  prove every _, table in found { table is not some(it) or plan.tables.has(it) }
  prove every table, _ in plan.tables {
    any section in sections { section.id == table }
  }

  prove every section in sections { are_those_at(plan, section.id, section.guests) }
  Overview {
    sections,
    unseated: found_at(found, none),
    awaited: plan.guests.values().count(guest => guest.reply == :awaited),
    order: whole,
  }
}

spec fn is_true_section(plan: Plan, order: Order, section: Section) -> Bool {
  lines = section.guests.map(id => order.lines[id])
  plan.tables.get(section.id) == section.table
    and are_those_at(plan, section.id, section.guests)
    and every heading: Heading {
      heading is :age(_)
        or not is_listed(plan, heading)
        or (section.counts.get(heading) else 0) == sum_of(heading, lines)
    }
}

// These are just the guests who are coming and are at this table, or at none, and each is there
// once.
spec fn are_those_at(plan: Plan, table: TableId?, ids: [GuestId]) -> Bool {
  ids.all_distinct(id => id) and every id: GuestId {
    ids.has(id) == (is_coming(plan, id) and parties.whereabouts(plan, id) == table)
  }
}

fn found_at(found: Map<GuestId, TableId?>, table: TableId?) -> List<GuestId> {
  claim result.all_distinct(id => id)
    and every id: GuestId { result.has(id) == (found.has(id) and found[id] == table) }

  found.keys().filter(id => found[id] == table)
}

fn section_for(plan: Plan, whole: Order, id: TableId, ids: [GuestId]) -> Section {
  proved require are_those_at(plan, id, ids)
  claim result.id == id and is_true_section(plan, whole, result)

  guests = ids.sorted_by(guest => (whole.lines[guest].chair(), whole.lines[guest].age == :baby))
  prove is_permutation(guests, ids)
  proof permutation_distinct(guests, ids, guest => guest)
  prove guests.all_distinct(guest => guest)
  prove every guest: GuestId { guests.has(guest) == ids.has(guest) }
  counts = add_up(dish_headings(plan), guests.map(guest => whole.lines[guest]))
  Section { id, table: plan.tables[id], guests, counts: counts.filter((_, count) => count > 0) }
}

fn Line.chair(self) -> Int { @place?.chair else panic("a guest at a table has a place") }
