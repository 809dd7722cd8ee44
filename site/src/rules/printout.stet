// The one value that the printed page is drawn from.
import ./paper { Card, Entry, Printed }
import ./wedding { Wedding }

pub table Choice | label: Str {
  seating_list   | "Seating list"
  changed_cards  | "Changed place cards"
  all_cards      | "All place cards"
}

pub type Printout = list(couple: Text, entries: List<Entry>) | cards(List<Card>)

pub fn of(wedding: Wedding, printed: Printed, choice: Choice) -> Printout {
  match choice {
    :seating_list => :list(wedding.couple, paper.seating_list(wedding.plan))
    :changed_cards => :cards(paper.changed_cards(wedding.plan, printed))
    :all_cards => :cards(paper.cards(wedding.plan))
  }
}

// A printout is the same whoever is feuding, and whatever the notes say, so it can't reveal them.
pub proof fn feuds_leave_no_trace(wedding: Wedding, printed: Printed, choice: Choice) {
  claim of(wedding, printed, choice)
    == of(Wedding { ..wedding, feuds: [], dismissed: [] }, printed, choice)
}
