// The guest list.
import fields
import icons { Icon }
import extra/data_table { DataTable }
import ../rules/guests { Guest, GuestId, Reply }
import ../rules/parties
import ../store
import ../wording
import ./guest_form
import ./menu { Menu }
import ./paste_form { PasteForm }
import ./replies

// What the table shows, sorts by and searches for one guest.
data Row {
  id: Int,
  name: Text,
  household: Text,
  age: Text,
  reply: Text,
  circles: Text,
  table: Text,
}

pub Row is fields.Fields

const columns = [
  data_table.column("name", "Name"),
  data_table.column("household", "Household", width: 250, cell_class: "wide-only"),
  data_table.column("circles", "Circles", width: 220),
  data_table.column("age", "Age", filter: true, width: 130),
  data_table.column("table", "Table", filter: true),
  data_table.column("reply", "Reply", filter: true, width: 150),
]

live household_names = Map.of_pairs(
  parties.by_household(store.plan, store.plan.guests.keys())
    .map((household, ids) => (household, wording.capitalized(parties.name(store.plan, ids))))
)

live rows = store.plan.guests.map(row_for)

fn row_for(id: GuestId, guest: Guest) -> Row {
  Row {
    id: Int(id),
    name: guest.full_name(),
    household: @household_names[guest.household],
    age: guest.age.label,
    reply: guest.reply.label,
    circles: guest.circles.join(", "),
    table: match parties.whereabouts(store.plan, id) {
      some(table) => store.plan.tables[table].name
      none => if guest.reply == :attending { "Unseated" } else { "" }
    },
  }
}

pub view GuestList() {
  live table = data_table.table(@rows, row => "{row.id}", columns, is_paged: false)

  <main class="flow">
    <header>
      <hgroup>
        <h2>"Guests"</h2>
        <p>"Click a name to change it. Only those who are coming get a chair."</p>
      </hgroup>
      <button on.click={paste_form.open()}>
        <Icon name={icons.clipboard_list}/>"Paste a list"
      </button>
      <button class="primary" on.click={guest_form.add()}>
        <Icon name={icons.plus}/>"Add a guest"
      </button>
    </header>
    <Totals/>
    <Menu/>
    <DataTable
      table={@table}
      label="Guests"
      empty="Nobody is invited yet. Pasting a list is the quickest way to begin."
      style.max-height="max(20rem, 100dvh - 29rem)"
    >
      view cell(row, field) {
        match field {
          "name" => <button class="link" on.click={guest_form.open(GuestId(row.id))}>
            {row.name}
          </button>
          "reply" => <ReplyField id={GuestId(row.id)}/>
          else => "{@table.cell_text(row, field)}"
        }
      }
    </DataTable>
    <PasteForm/>
  </main>
}

view Totals() {
  everyone = store.plan.guests.values()
  coming = everyone.filter(guest => guest.reply == :attending)
  figures = [
    ("Coming", coming.size),
    ("Need a chair", coming.count(guest => guest.needs_chair())),
    ("Chairs laid", store.plan.tables.values().sum(table => Int(table.chairs))),
    ("No reply yet", everyone.count(guest => guest.reply == :awaited)),
    ("Can't come", everyone.count(guest => guest.reply == :declined)),
  ]

  <dl class="stats">
    for (label, count) in figures key label { <div><dt>{label}</dt><dd>"{count}"</dd></div> }
  </dl>
}

view ReplyField(id: GuestId) {
  guest = store.plan.guests.get(id) else return

  <select
    class="reply {guest.reply.name}"
    aria-label="Reply from {guest.full_name()}"
    value={guest.reply}
    on.change={replies.set([id], value)}
  >
    for reply in Reply.all { <option value={reply.name}>{reply.label}</option> }
  </select>
}
