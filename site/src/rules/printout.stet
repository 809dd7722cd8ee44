// The one value that the printed page is drawn from.
import ./catering { Overview }
import ./paper { Card, Entry, Printed }
import ./wedding { Wedding }

pub table Choice | label: Str {
  seating_list   | "Seating list"
  changed_cards  | "Changed place cards"
  all_cards      | "All place cards"
  caterers_sheet | "Caterer's sheet"
}

pub type Content =
  | list(couple: Text, entries: List<Entry>)
  | cards(List<Card>)
  | overview(couple: Text, overview: Overview)

// Only `of` can make one, so no screen can hand the sheet words of its own.
pub type Printout { pub readonly content: Content }

pub fn of(wedding: Wedding, printed: Printed, choice: Choice) -> Printout {
  content: Content = match choice {
    :seating_list => :list(wedding.couple, paper.seating_list(wedding.plan))
    :changed_cards => :cards(paper.changed_cards(wedding.plan, printed))
    :all_cards => :cards(paper.cards(wedding.plan))
    :caterers_sheet => :overview(wedding.couple, catering.overview(wedding.plan))
  }

  Printout { content }
}

// A printout is the same whoever is feuding, and whatever their notes say, so it can't reveal them.
// The claim names what may be printed, so that it also covers any field that a Wedding gains.
pub proof fn feuds_leave_no_trace(wedding: Wedding, printed: Printed, choice: Choice) {
  claim of(wedding, printed, choice)
    == of(Wedding { couple: wedding.couple, plan: wedding.plan }, printed, choice)
}
