// Nothing acts on the wrong guest, household, table, dish or circle. A form or a move is begun at
// one time and finished at another, and meanwhile Undo or another tab may take away what it was
// begun for. Two things share the job of making that safe.
//
// First, an id isn't given out twice in a wedding, so one that's stale finds nothing.
// - `Plan.continue_ids_from` sees to that at every change and every Undo, either of which could
//   otherwise free an id. The store calls it in `Saved.move_on_to`.
// - `Plan.reserve_guest_ids` does when a backup is opened, for the ids in the caterer's record,
//   which can outlast the wedding that it was made from. The store calls it in `restore`.
//
// Second, an errand is refused once its subject or its wedding has gone. Ids can't show that, since
// a circle has only its name, Redo can bring a subject back, and another wedding has the same ids.
// - A screen gets an Errand from `store.begin`, and hands it to `store.finish` with its change.
// - `Departures` notes what each change takes away, and says whether an errand is still allowed.
import json { Json }
import ./change_times { time_of_change }
import ./dishes { DishId }
import ./guests { GuestId, HouseholdId }
import ./plan { Plan }
import ./tables { TableId }

pub type Subject =
  | guest(GuestId)
  | household(HouseholdId)
  | table(TableId)
  | dish(DishId)
  | circle(Text)

pub Subject is Json

// A wedding gets a new id each time that it's started or opened from a backup. That's the time at
// which it happened, only so that it differs from every earlier one.
pub type WeddingId = distinct Moment

// Something that has been begun: in which wedding, after how many changes, and for what.
pub type Errand { wedding_id: WeddingId?, begun_after: Int, subjects: List<Subject> }

// The same errand, once more has been chosen for it.
pub fn Errand.also_for(self, chosen: [Subject]) -> Errand {
  Errand { ..self, subjects: @subjects + chosen }
}

pub fn for_guests(ids: [GuestId]) -> List<Subject> { ids.map(id => Subject.guest(id)) }

// What has gone since the wedding was started, or opened from a backup.
pub type Departures {
  pub readonly wedding_id: WeddingId? = none,  // It's none for the sample, and in an older save.
  changes: Int = 0,                            // Only those that took something away are counted.
  last_gone_in: Map<Subject, Int> = Map(),
}
  claim every _, change in @last_gone_in { change <= @changes }

pub Departures is Json { wedding_id as "opened_at" }

pub fn Departures.new() -> Departures { Departures {} }

pub fn Departures.begin(self, subjects: [Subject]) -> Errand {
  claim @allows(result) and result.subjects == subjects and result.begun_after == @changes

  Errand { wedding_id: @wedding_id, begun_after: @changes, subjects }
}

// Whether it's still the errand's wedding, and none of its subjects has gone since it was begun.
pub fn Departures.allows(self, errand: Errand) -> Bool {
  errand.wedding_id == @wedding_id and errand.subjects.all(subject => {
    @last_gone_in.get(subject) is not some(change) or change <= errand.begun_after
  })
}

pub fn Departures.note_change(edit self, before: Plan, after: Plan) {
  // An errand ends when any of its subjects goes, and for good. No other errand ends.
  claim every errand: Errand {
    errand.begun_after > old @changes
      or @allows(errand)
        == ((old self).allows(errand) and every subject in errand.subjects {
          is_in(after, subject) or not is_in(before, subject)
        })
  }

  claim @changes >= old @changes

  staying = Set.of(subjects_of(after))
  gone = subjects_of(before).filter(subject => not staying.has(subject))
  if gone.is_empty() { return }
  @changes += 1
  for done, subject in gone {
    invariant every it: Subject {
      @last_gone_in.get(it)
        == if gone[..done].has(it) { some(@changes) } else { (old @last_gone_in).get(it) }
    }

    @last_gone_in[subject] = @changes
  }
}

pub fn Departures.for_other_wedding(self, now: Moment) -> Departures {
  claim every errand: Errand {
    errand.wedding_id != @wedding_id or not result.allows(errand)
  }

  Departures { wedding_id: WeddingId(time_of_change(@wedding_id?.value, now)) }
}

spec fn is_in(plan: Plan, subject: Subject) -> Bool {
  match subject {
    :guest(id) => plan.guests.has(id)
    :household(id) => any _, guest in plan.guests { guest.household == id }
    :table(id) => plan.tables.has(id)
    :dish(id) => plan.menu.has(id)
    :circle(name) => any _, guest in plan.guests { guest.circles.has(name) }
  }
}

fn subjects_of(plan: Plan) -> List<Subject> {
  claim every subject: Subject { result.has(subject) == is_in(plan, subject) }

  all = for_guests(plan.guests.keys())
    + plan.guests.map((_, guest) => Subject.household(guest.household))
    + plan.tables.keys().map(id => Subject.table(id))
    + plan.menu.keys().map(id => Subject.dish(id))
    + circle_names(plan).map(name => Subject.circle(name))

  prove every it in all { is_in(plan, it) }
  prove every it: Subject { all.has(it) or not is_in(plan, it) } by {
    match it {
      :guest(id) => prove it == :guest(id)
      :household(id) => prove it == :household(id)
      :table(id) => prove it == :table(id)
      :dish(id) => prove it == :dish(id)
      :circle(name) => prove it == :circle(name)
    }
  }

  all
}

fn circle_names(plan: Plan) -> List<Text> {
  claim every name: Text { result.has(name) == is_in(plan, :circle(name)) }

  plan.guests.values().flat_map(guest => copy guest.circles)
}
