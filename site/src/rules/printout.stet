// The one value that the printed page is drawn from.
import ./card_record { Printed, changed_cards }
import ./catering { Order, Overview }
import ./checklist { Checklist }
import ./concerns { Concern }
import ./handover { Changes }
import ./place_cards { Card }
import ./plan { Plan, differ_only_in_notes }
import ./seating_list { Entry }
import ./waving
import ./wedding { Wedding }

pub table Choice   | label: Str {
  seating_list     | "Seating list"
  changed_cards    | "Changed place cards"
  all_cards        | "All place cards"
  caterers_sheet   | "Caterer's sheet"
  caterers_changes | "Changes for the caterer"
  checklist        | "Checklist"
}

pub type Content =
  | list(couple: Text, entries: List<Entry>)
  | cards(List<Card>)
  | overview(couple: Text, overview: Overview)
  | changes(couple: Text, changes: Changes, today: Order)
  | no_changes
  | checklist(couple: Text, checklist: Checklist, plan: Plan)
  | no_flags

// Only `of` can make one, so no screen can hand the sheet words of its own.
pub type Printout { pub readonly content: Content }

pub fn of(wedding: Wedding, printed: Printed, handed: Order?, choice: Choice) -> Printout {
  // Whichever of the caterer's is printed, it's today's lines and totals that would be recorded.
  claim if result.order() is some(today) { today == catering.order(wedding.plan) }
  claim if choice == :caterers_sheet { result.order() is not none }

  // The caterer can get from what they have to today's, and is never left without a change.
  claim if choice == :caterers_changes and handed is some(record) {
    listed = if result.content is :changes(_, changes, _) {
      changes
    } else {
      Changes { lines: [], totals: [] }
    }

    handover.leads_to(record, listed, catering.order(wedding.plan))
  }

  // The checklist is never cards or an order, which are all that printing can put on record.
  claim if choice == :checklist {
    match result.content {
      :checklist(_, listed, plan) =>
        listed == checklist.of(wedding) and not listed.flags.is_empty() and plan == wedding.plan
      :no_flags => checklist.of(wedding).flags.is_empty()
      else => false
    }
  }

  content: Content = match choice {
    :seating_list => :list(wedding.couple, seating_list.of(wedding.plan))
    :changed_cards => :cards(changed_cards(wedding.plan, printed))
    :all_cards => :cards(place_cards.of(wedding.plan))
    :caterers_sheet => :overview(wedding.couple, catering.overview(wedding.plan))
    :caterers_changes => changes_since(handed, wedding.couple, catering.order(wedding.plan))
    :checklist => checklist_of(wedding)
  }

  Printout { content }
}

fn changes_since(handed: Order?, couple: Text, today: Order) -> Content {
  changes = handover.changes(handed else return :no_changes, today)
  if changes.is_empty() { :no_changes } else { :changes(couple, changes, today) }
}

fn checklist_of(wedding: Wedding) -> Content {
  listed = checklist.of(wedding)
  if listed.flags.is_empty() { :no_flags } else { :checklist(wedding.couple, listed, wedding.plan) }
}

// The lines and totals that the caterer would have, once they were handed this.
pub fn Printout.order(self) -> Order? {
  match @content {
    :overview(_, overview) => overview.order
    :changes(_, _, today) => today
    :list(_, _) | :cards(_) | :no_changes | :checklist(_, _, _) | :no_flags => none
  }
}

// The list and the cards are the same whatever the dietary notes say, so they can't reveal one.
pub proof fn dietary_notes_leave_no_trace(one: Plan, other: Plan, printed: Printed) {
  require differ_only_in_notes(one, other)
  claim if seating_list.of(one) returns first and seating_list.of(other) returns second {
    first == second
  }

  claim place_cards.of(one) == place_cards.of(other)
    and changed_cards(one, printed) == changed_cards(other, printed)

  seating_list.ignores_notes(one, other)
}

// A printout is the same whoever is feuding, and whatever their notes say, so it can't reveal them.
// The claim names what may be printed, so that it also covers any field that a Wedding gains.
pub proof fn feuds_leave_no_trace(
  wedding: Wedding,
  printed: Printed,
  handed: Order?,
  choice: Choice,
) {
  require choice != :checklist
  claim if of(wedding, printed, handed, choice) returns first
      and of(
        Wedding { couple: wedding.couple, plan: wedding.plan },
        printed,
        handed,
        choice,
      ) returns second {
    identical(first, second)
  }
}

// The checklist may also depend on cancellations, and on which flags other than feuds are waved
// away.
pub proof fn feuds_leave_no_trace_on_the_checklist(
  one: Wedding,
  other: Wedding,
  printed: Printed,
  handed: Order?,
) {
  require one.couple == other.couple and identical(one.plan, other.plan)
  require one.vacancies == other.vacancies
  require every flag: Concern {
    flag is :feud(_, _, _) or identical(one.waved_away.get(flag), other.waved_away.get(flag))
  }

  claim if of(one, printed, handed, :checklist) returns first
      and of(other, printed, handed, :checklist) returns second {
    identical(first, second)
  }

  // Both start from these flags, and none of them is a feud.
  found = concerns.find(Wedding { plan: one.plan, vacancies: one.vacancies })

  filter_same(
    found,
    it => not waving.is_waved_away(one, it) and not concerns.is_routine(one.plan, it),
    it => not waving.is_waved_away(other, it) and not concerns.is_routine(other.plan, it),
  )
  count_same(found, it => waving.is_waved_away(one, it), it => waving.is_waved_away(other, it))
  prove identical(checklist_of(one), checklist_of(other))
}
