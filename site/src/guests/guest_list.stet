// The guest list.
import fields
import icons { Icon }
import extra/data_table { DataTable, FilterOption }
import ../rules/dishes { DishId, not_chosen }
import ../rules/guests { Guest, GuestId, Reply }
import ../rules/parties
import ../rules/plan { Refusal }
import ../store
import ../wording
import ./dish_select { DishSelect }
import ./guest_form
import ./menu { Menu }
import ./paste_form { PasteForm }
import ./replies

// What the table shows, sorts by and searches for one guest.
data Row {
  id: Int,
  name: Text,
  household: Text,
  age: Text,
  reply: Text,
  circles: Text,
  table: Text,
  dish: Text,
  dietary_note: Text,
}

pub Row is fields.Fields

fn dish_options() -> List<FilterOption> {
  var names = store.plan.menu.map((_, dish) => Text(dish.name))
  names.push_unique(not_chosen)
  names.map(name => FilterOption { value: name, label: name })
}

live columns = [
  data_table.column("name", "Name"),
  data_table.column("household", "Household", width: 170, cell_class: "wide-only"),
  data_table.column("circles", "Circles", width: 140),
  data_table.column("age", "Age", filter: true, width: 120),
  data_table.column("table", "Table", filter: true),
  data_table.column("reply", "Reply", filter: true, width: 150),
  data_table.column("dish", "Dish", options: dish_options(), width: 160),
  data_table.column("dietary_note", "Dietary note", width: 160),
]

live household_names = Map.of_pairs(
  parties.by_household(store.plan, store.plan.guests.keys())
    .map((household, ids) => (household, wording.capitalized(parties.name(store.plan, ids))))
)

live rows = store.plan.guests.map(row_for)

fn row_for(id: GuestId, guest: Guest) -> Row {
  Row {
    id: Int(id),
    name: guest.full_name(),
    household: @household_names[guest.household],
    age: guest.age.label,
    reply: guest.reply.label,
    circles: guest.circles.join(", "),
    table: match parties.whereabouts(store.plan, id) {
      some(table) => store.plan.tables[table].name
      none => if guest.reply == :attending { "Unseated" } else { "" }
    },
    dish: if guest.age == :baby { "" } else { store.plan.dish_name(guest) else not_chosen },
    dietary_note: guest.dietary_note,
  }
}

pub view GuestList() {
  live table = data_table.table(@rows, row => "{row.id}", @columns, is_paged: false)

  <main class="flow">
    <header>
      <hgroup>
        <h2>"Guests"</h2>
        <p>"Click a name to change it. Only those who are coming get a chair."</p>
      </hgroup>
      <button on.click={paste_form.open()}>
        <Icon name={icons.clipboard_list}/>"Paste a list"
      </button>
      <button class="primary" on.click={guest_form.add()}>
        <Icon name={icons.plus}/>"Add a guest"
      </button>
    </header>
    <Totals/>
    <Menu/>
    <DataTable
      table={@table}
      label="Guests"
      empty="Nobody is invited yet. Pasting a list is the quickest way to begin."
      style.max-height="max(20rem, 100dvh - 29rem)"
    >
      view cell(row, field) {
        match field {
          "name" => <button class="link" on.click={guest_form.open(GuestId(row.id))}>
            {row.name}
          </button>
          "reply" => <ReplyField id={GuestId(row.id)}/>
          "dish" => <DishField id={GuestId(row.id)}/>
          "dietary_note" if row.dietary_note != "" => <span data-tip={row.dietary_note}>
            {row.dietary_note}
          </span>
          else => "{@table.cell_text(row, field)}"
        }
      }
    </DataTable>
    <PasteForm/>
  </main>
}

view Totals() {
  everyone = store.plan.guests.values()
  coming = everyone.filter(guest => guest.reply == :attending)
  figures = [
    ("Coming", coming.size),
    ("Need a chair", coming.count(guest => guest.needs_chair())),
    ("Chairs laid", store.plan.tables.values().sum(table => Int(table.chairs))),
    ("No reply yet", everyone.count(guest => guest.reply == :awaited)),
    ("Can't come", everyone.count(guest => guest.reply == :declined)),
  ]

  <dl class="stats">
    for (label, count) in figures key label { <div><dt>{label}</dt><dd>"{count}"</dd></div> }
  </dl>
}

view ReplyField(id: GuestId) {
  guest = store.plan.guests.get(id) else return

  <select
    class="reply {guest.reply.name}"
    aria-label="Reply from {guest.full_name()}"
    value={guest.reply}
    on.change={replies.set([id], value)}
  >
    for reply in Reply.all { <option value={reply.name}>{reply.label}</option> }
  </select>
}

view DishField(id: GuestId) {
  guest = store.plan.guests.get(id) else return

  if guest.age == :baby { return }

  <DishSelect
    class="dish"
    class.unchosen={guest.dish is none}
    aria-label="Dish for {guest.full_name()}"
    dish={guest.dish}
    age={guest.age}
    on.choose={set_dish(id, value)}
  />
}

fn set_dish(id: GuestId, dish: DishId?) {
  store.change(it => {
    guest = copy it.plan.guests.get(id) else fail Refusal.gone

    // Another tab has removed the dish, or changed the guest's age.
    if it.plan.dish_allowed(dish, guest.age) != dish { fail Refusal.gone }
    it.change_guest(id, Guest { ..guest, dish })
  })
}
