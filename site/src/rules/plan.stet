// Who sits where, and what they eat. Only this file can change a Plan, so nothing elsewhere can
// break its claims.
import json { Json }
import unicode
import ./dishes { Dish, DishId }
import ./guests { Age, Guest, GuestId, HouseholdId, Name }
import ./tables { Seat, Table, TableId }

pub type Plan {
  pub readonly guests: Map<GuestId, Guest> = Map(),
  pub readonly tables: Map<TableId, Table> = Map(),
  // A guest is a key here at most once, so nobody has two chairs.
  pub readonly seats: Map<GuestId, Seat> = Map(),
  pub readonly pinned: Set<GuestId> = Set(),
  pub readonly menu: Map<DishId, Dish> = Map(),
  next_id: Int = 1,
  next_household: Int = 1,  // A lower id may have been that of a household which has gone.
}
  // Babies, and guests who haven't said that they're coming, take no chair.
  claim every id, _ in @seats { @guests.get(id) is some(guest) and guest.needs_chair() }
  // Everyone sits on a chair that's really there.
  claim every _, seat in @seats {
    @tables.get(seat.table) is some(table) and 0 <= seat.chair < table.chairs
  }
  // No two guests share a chair.
  // allow(slow-guard): It's only tested when a plan is loaded, and a wedding has hundreds of guests.
  claim every one, seat in @seats {
    every other, other_seat in @seats { one == other or seat != other_seat }
  }
  claim every id in @pinned { @seats.has(id) }
  claim every id, _ in @guests { Int(id) < @next_id }
  claim every id, _ in @tables { Int(id) < @next_id }
  claim every id, _ in @menu { Int(id) < @next_id }
  // A guest's dish is on the menu. No baby has one, and only a child has a children's dish.
  claim every _, guest in @guests {
    if guest.dish is some(id) {
      @menu.get(id) is some(dish)
        and guest.age != :baby
        and (guest.age == :child or not dish.is_for_children)
    }
  }
  // The cards and the caterer know a dish only by its name, so no two share one.
  // allow(slow-guard): It's only tested when a plan is loaded, and a menu has a handful of dishes.
  claim every one, dish in @menu {
    every other, other_dish in @menu {
      one == other or unicode.name_key(dish.name) != unicode.name_key(other_dish.name)
    }
  }
  // A pin holds against every change, even one that's added later. Each of the exceptions claims
  // which pins it may take away.
  claim every method except [set_pinned, change_guest, remove_guest, remove_table] {
    keeps_pins(old self, self)
  }

pub Plan is Json

pub type Refusal =
  // The change doesn't fit the plan as it now is, most often because another tab got there first:
  // - A guest, household, table, chair, dish or circle that it's for has gone, or its errand has
  //   ended because one went and came back, or because another wedding has been opened or started.
  // - A repair was worked out for an earlier plan.
  // - A guest who is picked up no longer needs a chair, or a dish no longer suits its guest's age.
  // - The search for repairs tried to give a table too many chairs, or none.
  | gone
  | needs_no_chair(GuestId)
  | pinned(GuestId)
  | pinned_housemate(GuestId)  // The rest of their household would be leaving them.
  | too_few_chairs(table: TableId, free: Int, needed: Int)
  | dish_name_taken(Name)

pub fn Plan.new() -> Plan { Plan {} }

pub fn Plan.has_chair(self, seat: Seat) -> Bool {
  @tables.get(seat.table) is some(table) and 0 <= seat.chair < table.chairs
}

pub fn Plan.table_of(self, id: GuestId) -> TableId? { @seats.get(id)?.table }

pub fn Plan.occupant(self, seat: Seat) -> GuestId? {
  claim match result {
    some(id) => @seats.get(id) == seat
    none => every _, taken in @seats { taken != seat }
  }

  for id, taken in @seats {
    if taken == seat { return id }
  }

  none
}

// The guests who are still waiting for a chair.
pub fn Plan.unseated(self) -> List<GuestId> {
  // Everyone who is coming either has a chair or is listed, and never both. Babies have neither.
  claim every id, guest in @guests {
    if guest.reply == :attending and guest.age != :baby {
      result.has(id) != @seats.has(id)
    } else {
      not result.has(id) and not @seats.has(id)
    }
  }

  // Nobody is listed twice, or after they've been removed.
  claim result.all_distinct(id => id) and every id in result { @guests.has(id) }

  @guests.keys().filter(id => @guests[id].needs_chair() and not @seats.has(id))
}

pub fn Plan.unused_household(self) -> HouseholdId {
  claim every _, guest in @guests { Int(guest.household) < Int(result) }
  claim Int(result) >= @next_household

  highest = @guests.values().map(guest => Int(guest.household)).max() else 0
  HouseholdId(max(highest + 1, @next_household))
}

// No guest who is added from now on gets any of these ids. The top of errands.stet says where this
// and the next function fit in.
pub fn Plan.reserve_guest_ids(edit self, ids: [GuestId]) {
  claim identical(self, Plan { ..old self, next_id: @next_id })
  claim every id in ids { Int(id) < @next_id }

  if ids.map(id => Int(id)).max() is some(highest) { @next_id = max(@next_id, highest + 1) }
}

// This plan is taking the place of another. A form or another tab may still hold that one's ids, so
// no guest, household, table or dish that's added from now on gets one of them.
pub fn Plan.continue_ids_from(edit self, replaced: Plan) {
  claim identical(self, Plan { ..old self, next_id: @next_id, next_household: @next_household })
  claim @next_id >= old @next_id and @next_id >= replaced.next_id
  claim Int(@unused_household()) >= Int(replaced.unused_household())

  @next_id = max(@next_id, replaced.next_id)
  unused = Int(replaced.unused_household())
  if unused > Int(@unused_household()) { @next_household = unused }
}

// Whether a dish is on the menu for a guest of this age.
pub fn Plan.offers(self, id: DishId, age: Age) -> Bool {
  @menu.get(id) is some(dish) and dish.suits(age)
}

// A dish that has left the menu, or that the guest's age rules out, is cleared.
pub fn Plan.dish_allowed(self, dish: DishId?, age: Age) -> DishId? {
  claim result is none or result == dish
  claim if dish is some(id) and @menu.get(id) is some(chosen) {
    (result is none) == (age == :baby or (age == :adult and chosen.is_for_children))
  }

  if dish is some(id) and @offers(id, age) { id } else { none }
}

pub fn Plan.dish_name(self, guest: Guest) -> Text? { guest.dish.map(id => Text(@menu[id].name)) }

pub fn Plan.add_guest(edit self, take guest: Guest) -> GuestId {
  claim not (old @guests).has(result) and @guests.get(result) == as_saved(old self, old guest)
  claim identical(@seats, old @seats)

  id = GuestId(@next_id)
  guest.dish = @dish_allowed(guest.dish, guest.age)
  @guests[id] = guest
  @next_id += 1
  id
}

spec fn as_saved(plan: Plan, guest: Guest) -> Guest {
  Guest { ..guest, dish: plan.dish_allowed(guest.dish, guest.age) }
}

// A guest who no longer needs a chair gives it up, even if they were pinned to it.
pub fn Plan.change_guest(edit self, id: GuestId, take guest: Guest) {
  claim if succeeds { @guests.get(id) == as_saved(old self, old guest) }
  claim every other: GuestId {
    other == id or @guests.get(other) == (old @guests).get(other)
  }

  claim every other: GuestId { other == id or @seats.get(other) == (old @seats).get(other) }
  claim if (old guest).needs_chair() { @seats.get(id) == (old @seats).get(id) }
  claim every other in old @pinned {
    @pinned.has(other) == (other != id or (old guest).needs_chair())
  }

  if not @guests.has(id) { fail Refusal.gone }
  guest.dish = @dish_allowed(guest.dish, guest.age)
  if not guest.needs_chair() {
    @pinned.swap_remove(id)
    @seats.swap_remove(id)
  }

  @guests[id] = guest
}

pub fn Plan.remove_guest(edit self, id: GuestId) {
  claim every other: GuestId { other == id or @seats.get(other) == (old @seats).get(other) }
  claim every other in old @pinned { @pinned.has(other) == (other != id) }

  @pinned.swap_remove(id)
  @seats.swap_remove(id)
  @guests.retain((other, _) => other != id)
}

// The dish that has this name, give or take capitals and the spaces round it.
pub fn Plan.dish_named(self, name: Str) -> DishId? {
  claim match result {
    some(id) => is_called(self, id, name)
    none => every id, _ in @menu { not is_called(self, id, name) }
  }

  for id, dish in @menu {
    if unicode.name_key(dish.name) == unicode.name_key(name) { return id }
  }

  none
}

spec fn is_called(plan: Plan, id: DishId, name: Str) -> Bool {
  plan.menu.get(id) is some(dish) and unicode.name_key(dish.name) == unicode.name_key(name)
}

pub fn Plan.add_dish(edit self, dish: Dish) -> DishId {
  claim fails == any id, _ in old @menu { is_called(old self, id, dish.name) }
  claim if succeeds { @menu.values() == (old @menu).values() + [dish] }
  claim identical(self, Plan { ..old self, menu: @menu, next_id: @next_id })

  if @dish_named(dish.name) is some(other) { fail Refusal.dish_name_taken(@menu[other].name) }
  id = DishId(@next_id)
  @menu[id] = dish
  @next_id += 1
  id
}

pub fn Plan.rename_dish(edit self, id: DishId, name: Name) {
  claim succeeds
    == ((old @menu).has(id)
      and every other, _ in old @menu { other == id or not is_called(old self, other, name) })
  claim if succeeds { @menu.get(id) == Dish { ..(old @menu)[id], name } }
  claim every other: DishId { other == id or @menu.get(other) == (old @menu).get(other) }

  // It keeps its place on the menu, and everyone keeps their choice.
  claim @menu.keys() == (old @menu).keys() and identical(self, Plan { ..old self, menu: @menu })

  if not @menu.has(id) { fail Refusal.gone }
  if @dish_named(name) is some(other) and other != id {
    fail Refusal.dish_name_taken(@menu[other].name)
  }

  @menu[id].name = name
}

// Whoever chose it is left with no dish.
pub fn Plan.remove_dish(edit self, id: DishId) {
  claim @menu.keys() == (old @menu).keys().filter(other => other != id)
  claim every other, dish in @menu { (old @menu).get(other) == dish }
  claim @guests.keys() == (old @guests).keys() and every guest, was in old @guests {
    @guests.get(guest) == if was.dish == id { Guest { ..was, dish: none } } else { was }
  }

  claim identical(self, Plan { ..old self, menu: @menu, guests: @guests })

  for _, edit guest in @guests {
    if guest.dish == id { guest.dish = none }
  }

  @menu.retain((other, _) => other != id)
}

pub fn Plan.add_table(edit self, take table: Table) -> TableId {
  claim not (old @tables).has(result) and identical(@seats, old @seats)

  id = TableId(@next_id)
  @tables[id] = table
  @next_id += 1
  id
}

// Whoever sat on a chair that's taken away becomes unseated. It's refused if they're pinned.
pub fn Plan.change_table(edit self, id: TableId, take table: Table) {
  claim keeps_pins(old self, self) and identical(@guests, old @guests)
  claim identical(@pinned, old @pinned)
  claim every other: TableId {
    other == id or @tables.get(other) == (old @tables).get(other)
  }

  claim if succeeds { (old @tables).has(id) and @tables.get(id) == old table }
  claim every guest, seat in old @seats { not @has_chair(seat) or @seats.get(guest) == seat }
  claim if fails { identical(self, old self) }

  if not @tables.has(id) { fail Refusal.gone }
  for guest in @pinned {
    seat = @seats[guest]
    if seat.table == id and seat.chair >= table.chairs { fail Refusal.pinned(guest) }
  }

  @seats.retain((_, seat) => seat.table != id or seat.chair < table.chairs)
  @tables[id] = table
}

// Everyone who sat there becomes unseated.
pub fn Plan.remove_table(edit self, id: TableId) {
  claim every guest, seat in old @seats { seat.table == id or @seats.get(guest) == seat }
  claim every guest in old @pinned { @pinned.has(guest) == ((old @seats)[guest].table != id) }

  @seats.retain((_, seat) => seat.table != id)
  @pinned.retain(guest => @seats.has(guest))
  @tables.retain((other, _) => other != id)
}

// Puts a guest on a chair. If it's taken, the two trade places, so its occupant becomes unseated
// if the guest had no chair to give.
pub fn Plan.sit(edit self, id: GuestId, seat: Seat) {
  claim keeps_pins(old self, self)
  claim identical(@guests, old @guests) and identical(@tables, old @tables)
  claim identical(@pinned, old @pinned)
  claim every other, _ in @seats { other == id or (old @seats).has(other) }
  claim if fails { identical(self, old self) } else { @seats.get(id) == seat }
  claim every other, was in old @seats {
    other == id
      or fails
      or @seats.get(other) == if was == seat { (old @seats).get(id) } else { was }
  }

  // A guest who is free to move is never refused an empty chair.
  claim if (old self).is_free_to_move(id) and (old self).is_empty_chair(seat) { succeeds }

  // Nor are they refused a taken one, unless it's pinned, and nobody is refused their own.
  claim succeeds
    == ((old @seats).get(id) == seat
      or ((old self).is_free_to_move(id)
        and (old self).has_chair(seat)
        and every other in old @pinned { (old @seats).get(other) != seat }))

  if not @has_chair(seat) or not @guests.has(id) { fail Refusal.gone }
  if not @guests[id].needs_chair() { fail Refusal.needs_no_chair(id) }
  if @seats.get(id) == seat { return }
  if @pinned.has(id) { fail Refusal.pinned(id) }
  if @occupant(seat) is some(occupant) {
    if @pinned.has(occupant) { fail Refusal.pinned(occupant) }
    match copy @seats.get(id) {
      some(vacated) => @seats[occupant] = vacated
      none => @seats.swap_remove(occupant)
    }
  }

  @seats[id] = seat
}

pub fn Plan.unseat(edit self, id: GuestId) {
  claim keeps_pins(old self, self) and fails == (old @pinned).has(id)
  claim if succeeds { not @seats.has(id) }
  claim every other: GuestId { other == id or @seats.get(other) == (old @seats).get(other) }

  if @pinned.has(id) { fail Refusal.pinned(id) }
  @seats.swap_remove(id)
}

// Only a guest who has a chair can be pinned to it.
pub fn Plan.set_pinned(edit self, id: GuestId, is_pinned: Bool) {
  claim @pinned.has(id) == (is_pinned and @seats.has(id)) and identical(@seats, old @seats)
  claim every other: GuestId {
    other == id or @pinned.has(other) == (old @pinned).has(other)
  }

  if is_pinned and @seats.has(id) { @pinned.add(id) } else { @pinned.swap_remove(id) }
}

pub fn Plan.is_free_to_move(self, id: GuestId) -> Bool {
  @guests.get(id) is some(guest) and guest.needs_chair() and not @pinned.has(id)
}

pub fn Plan.is_empty_chair(self, seat: Seat) -> Bool {
  @has_chair(seat) and @seats.all((_, taken) => taken != seat)
}

// Every pinned guest is still pinned, and on the same chair.
pub spec fn keeps_pins(before: Plan, after: Plan) -> Bool {
  every id in before.pinned {
    after.pinned.has(id) and after.seats.get(id) == before.seats.get(id)
  }
}

// The notes here are the dietary ones, which only the caterer may see.
pub spec fn differ_only_in_notes(one: Plan, other: Plan) -> Bool {
  identical(one.tables, other.tables)
    and identical(one.seats, other.seats)
    and identical(one.menu, other.menu)
    and one.guests.keys() == other.guests.keys()
    and every id, guest in one.guests {
      other.guests.get(id) is some(twin)
        and twin == Guest { ..guest, dietary_note: twin.dietary_note }
    }
}
