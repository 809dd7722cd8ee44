// Puts what the rules have found into sentences.
import unicode
import ./rules/guests { GuestId }
import ./rules/plan { Plan, Refusal }

pub fn refusal(plan: Plan, refused: Refusal) -> Text {
  match refused {
    :gone => "The plan has changed, so that can't be done any more."
    :needs_no_chair(id) => "{first_name(plan, id)} doesn't need a chair."
    :pinned(id) => "{first_name(plan, id)} is pinned to that chair. Unpin them first."
    :too_few_chairs(table, free, needed) => {
      name = plan.tables.get(table)?.name else "That table"
      if free == 0 {
        "{name} is full."
      } else {
        "{name} has room for {free}, and they need {needed}."
      }
    }
  }
}

pub fn first_name(plan: Plan, id: GuestId) -> Text {
  plan.guests.get(id)?.first_name else "Someone"
}

pub fn capitalized(text: Str) -> Text {
  first = text.chars.list().first() else return ""
  unicode.upper("{first}") + (text.strip_prefix("{first}") else "")
}
