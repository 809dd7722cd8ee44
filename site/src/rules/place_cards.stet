// The place cards that a plan calls for. card_record.stet has those that have been printed.
import json { Json }
import ./guests { Guest, GuestId }
import ./plan { Plan }

// A place card names only the table, so shifting along by a chair doesn't spoil it.
pub data Card is Json { key guest: GuestId, name: Text, table: Text, dish: Text? = none }

// A card for every chair that's taken, a table at a time and in the order of the chairs.
pub fn of(plan: Plan) -> List<Card> {
  claim is_permutation(result.map(card => card.guest), plan.seats.keys())
  claim every card in result { card.table == plan.tables[plan.seats[card.guest].table].name }
  claim every card in result { card.name == name_on_card(plan.guests[card.guest]) }
  claim every card in result {
    match plan.guests[card.guest].dish {
      some(id) => card.dish == some(plan.menu[id].name)
      none => card.dish is none
    }
  }

  plan.seats.keys()
    .sorted_by(id => (Int(plan.seats[id].table), plan.seats[id].chair))
    .map(id => card_for(plan, id))
}

pub spec fn name_on_card(guest: Guest) -> Str {
  if guest.last_name == "" { guest.first_name } else { guest.first_name + " " + guest.last_name }
}

fn card_for(plan: Plan, id: GuestId) -> Card {
  Card {
    guest: id,
    name: plan.guests[id].full_name(),
    table: plan.tables[plan.seats[id].table].name,
    dish: plan.dish_name(plan.guests[id]),
  }
}
