// All that the couple have entered. The feuds are kept out of the Plan, so that code which is given
// only a Plan can't give them away.
import json { Json }
import ./concerns { Concern }
import ./guests { Guest, GuestId }
import ./placing
import ./plan { Plan, Refusal }
import ./repair { Repair }
import ./tables { Seat, TableId }
import ./waving { Places }

// Two people who are best kept apart.
pub data Feud is Json { one: GuestId, other: GuestId, note: Text = "" }

// The chair that a guest had when they canceled.
pub data Vacancy is Json { guest: GuestId, seat: Seat }

pub data Wedding {
  couple: Text = "",
  plan: Plan = Plan(),
  feuds: List<Feud> = [],
  vacancies: List<Vacancy> = [],
  // Each flag that has been waved away, and where the guests who matter to it sat at the time.
  waved_away: Map<Concern, Places> = Map(),
}

// A wedding as saves and backups have it. The last two fields are what's waved away.
pub data WrittenWedding is Json {
  couple: Text = "",
  plan: Plan = Plan(),
  feuds: List<Feud> = [],
  vacancies: List<Vacancy> = [],
  dismissed: List<Concern> = [],
  agreed: Map<Concern, Places> = Map(),
}

pub Wedding is StandIn {
  fn stand_in(self) -> WrittenWedding {
    // This names every field, so that one which is added can't be left out of what's saved.
    Wedding { couple, plan, feuds, vacancies, waved_away } = self
    WrittenWedding {
      couple,
      plan,
      feuds,
      vacancies,
      dismissed: waved_away.keys(),
      agreed: waved_away,
    }
  }

  // An older save doesn't say where the guests sat, so that's taken from the plan as it's loaded.
  fn from_stand_in(take written: WrittenWedding) -> Wedding? {
    WrittenWedding { couple, plan, feuds, vacancies, dismissed, agreed } = take written
    waved_away =
      Map.of(dismissed, flag => (flag, copy agreed.get(flag) else waving.places_for(plan, flag)))
    Wedding { couple, plan, feuds, vacancies, waved_away }
  }
}

pub fn Feud.is_between(self, first: GuestId, second: GuestId) -> Bool {
  (@one == first and @other == second) or (@one == second and @other == first)
}

pub fn Wedding.are_feuding(self, first: GuestId, second: GuestId) -> Bool {
  @feuds.any(feud => feud.is_between(first, second))
}

// Entering the same two people again replaces their note, unless the new one is empty.
pub fn Wedding.keep_apart(edit self, take feud: Feud) {
  claim succeeds == (@plan.guests.has((old feud).one) and @plan.guests.has((old feud).other))
  claim if fails { identical(self, old self) }
  claim if succeeds {
    @feuds.has(old feud)
      or ((old feud).note == "" and any known in @feuds {
        (known.one, known.other) == ((old feud).one, (old feud).other)
          or (known.other, known.one) == ((old feud).one, (old feud).other)
      })
  }

  claim every known in old @feuds {
    @feuds.has(known)
      or (known.one, known.other) == ((old feud).one, (old feud).other)
      or (known.other, known.one) == ((old feud).one, (old feud).other)
  }

  // Nothing that the couple have written is lost, unless they write something in its place.
  claim if (old feud).note == "" {
    every known in old @feuds { @feuds.has(known) }
  }

  if not @plan.guests.has(feud.one) or not @plan.guests.has(feud.other) { fail Refusal.gone }
  if feud.note == "" and @are_feuding(feud.one, feud.other) { return }
  @feuds.retain(known => not known.is_between(feud.one, feud.other))
  @feuds.push(feud)
}

pub fn Wedding.change_guest(edit self, id: GuestId, take guest: Guest) {
  // A feud outlasts a cancellation, since the guest may come after all.
  claim @feuds == old @feuds

  if guest.reply == :declined and @plan.seats.get(id) is some(seat) {
    @vacancies.push(Vacancy { guest: id, seat })
  }

  @plan.change_guest(id, guest)
}

pub fn Wedding.remove_guest(edit self, id: GuestId) {
  claim every feud in old @feuds { @feuds.has(feud) == (feud.one != id and feud.other != id) }

  @plan.remove_guest(id)
  @feuds.retain(feud => feud.one != id and feud.other != id)
}

// A repair has dealt with a table's vacancies if it fills one, or leaves fewer chairs empty there.
pub fn Wedding.accept(edit self, repair: Repair) {
  claim if succeeds { old @plan == repair.before and @plan == repair.after }
  claim if fails { identical(self, old self) }
  claim identical(self, Wedding { ..old self, plan: @plan, vacancies: @vacancies })

  open = @open_vacancies()
  repair.apply(edit @plan)
  dealt_with = open
    .filter(it => not it.is_open(@plan) or has_fewer_empty_chairs(repair, it.seat.table))
    .map(it => it.seat.table)

  @vacancies = open.filter(it => not dealt_with.has(it.seat.table))
}

fn has_fewer_empty_chairs(repair: Repair, table: TableId) -> Bool {
  placing.room_for(repair.after, [], table) < placing.room_for(repair.before, [], table)
}

// Whether the guest still can't come, and their chair is still there and empty.
pub fn Vacancy.is_open(self, plan: Plan) -> Bool {
  plan.guests.get(@guest)?.reply == some(:declined) and plan.is_empty_chair(@seat)
}

pub fn Wedding.open_vacancies(self) -> List<Vacancy> { @vacancies.filter(it => it.is_open(@plan)) }
