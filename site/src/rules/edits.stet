// Another tab can change a record while a form has it open. So a form saves only what was edited,
// which is where the record as it was `entered` differs from the one that was `opened`.
import ./guests { Guest, GuestId }
import ./tables { Table }

pub fn field<T: Equal + Copy>(opened: T, entered: T, current: T) -> T {
  if entered == opened { current } else { entered }
}

pub fn guest(opened: Guest, entered: Guest, current: Guest) -> Guest {
  Guest {
    first_name: field(opened.first_name, entered.first_name, current.first_name),
    last_name: field(opened.last_name, entered.last_name, current.last_name),
    household: field(opened.household, entered.household, current.household),
    age: field(opened.age, entered.age, current.age),
    reply: field(opened.reply, entered.reply, current.reply),
    circles: field(opened.circles, entered.circles, current.circles),
    lap: field(opened.lap, entered.lap, current.lap),
    dish: field(opened.dish, entered.dish, current.dish),
    dietary_note: field(opened.dietary_note, entered.dietary_note, current.dietary_note),
  }
}

// The form doesn't say where a table stands.
pub fn table(opened: Table, entered: Table, current: Table) -> Table {
  Table {
    ..current,
    name: field(opened.name, entered.name, current.name),
    shape: field(opened.shape, entered.shape, current.shape),
    chairs: field(opened.chairs, entered.chairs, current.chairs),
  }
}

pub fn members(opened: [GuestId], entered: [GuestId], current: [GuestId]) -> List<GuestId> {
  current.filter(id => entered.has(id) or not opened.has(id))
    + entered.filter(id => not opened.has(id) and not current.has(id))
}
