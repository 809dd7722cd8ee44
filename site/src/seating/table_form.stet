// The dialog that adds a table, or changes one.
import unicode
import ../form_dialog { FormDialog }
import ../rules/edits
import ../rules/errands { Errand }
import ../rules/guests { Name }
import ../rules/parties
import ../rules/placing
import ../rules/plan { Refusal }
import ../rules/room
import ../rules/tables { ChairCount, Shape, Table, TableId }
import ../store

// `opened` is none for a new table.
data Draft {
  errand: Errand,
  opened: (TableId, Table)?,
  name: Text,
  shape: Shape,
  chairs: ChairCount?,
}

fn Draft.id(self) -> TableId? { (try @opened).0 }

var draft: Draft? = none
var problem: Text? = none

// A new table starts out like the last one, since a room's tables are mostly alike.
pub fn add() {
  last = store.plan.tables.values().last_where(table => table.shape != :top)
  var number = store.plan.tables.size + 1
  while is_taken("Table {number}", none) { number += 1 }
  show(Draft {
    errand: store.begin(),
    opened: none,
    name: "Table {number}",
    shape: last?.shape else :round,
    chairs: last?.chairs else 8,
  })
}

pub fn open(id: TableId) {
  table = store.plan.tables.get(id) else return
  show(Draft {
    errand: store.begin([:table(id)]),
    opened: (id, table),
    name: table.name,
    shape: table.shape,
    chairs: table.chairs,
  })
}

fn show(opened: Draft) { (@draft, @problem) = (opened, none) }

// The list and the cards know a table only by its name, so no two may share one.
fn is_taken(name: Str, own_id: TableId?) -> Bool {
  store.plan.tables.any(
    (id, table) => own_id != id and unicode.name_key(table.name) == unicode.name_key(name)
  )
}

fn save(entered: Draft) {
  name = Name.of(unicode.trim(entered.name)) else return complain("Give the table a name.")
  chairs = entered.chairs else return complain("Say how many chairs it has.")

  // If this table or its wedding has gone, the one with its name may be what took its place. The
  // true reason to refuse is then the one that `finish` gives.
  if store.allows(entered.errand) and is_taken(name, entered.id()) {
    return complain("Another table is called {name}.")
  }

  is_saved = store.finish(entered.errand, it => {
    table = Table { name, shape: entered.shape, chairs, x: 0, y: 0 }
    if entered.opened is some((id, opened)) {
      edited = edits.table(opened, table, it.plan.tables.get(id) else fail Refusal.gone)
      placing.change_table(edit it.plan, id, edited)
    } else {
      _ = it.plan.add_table(room.placed_clear(it.plan, table))
    }
  })

  if is_saved { @draft = none }
}

fn complain(message: Text) { @problem = message }

fn remove(entered: Draft) {
  id = entered.id() else return
  store.finish(entered.errand, it => it.plan.remove_table(id))
}

pub view TableForm() {
  if @draft is some(draft) {
    seated = if draft.id() is some(id) and store.plan.tables.has(id) {
      parties.seated_at(store.plan, id).size
    } else {
      0
    }

    removal: Text = if seated == 0 { "Remove" } else { "Remove, and unseat {seated}" }

    <FormDialog
      title={if draft.id() is none { "Add a table" } else { "Change this table" }}
      remove_label={if draft.id() is none { none } else { removal }}
      on.save={save(draft)}
      on.remove={remove(draft)}
      on.close={@draft = none}
    >
      <label>"Name" <input autofocus maxlength="40" value={edit draft.name}/></label>
      <label>
        "Shape"
        <select value={edit draft.shape}>
          for shape in Shape.all { <option value={shape.name}>{shape.label}</option> }
        </select>
      </label>
      <label>
        "Chairs" <input type="number" min="1" max={tables.most_chairs} value={edit draft.chairs}/>
      </label>
      if draft.chairs is some(chairs) and chairs < seated {
        <p class="alert warning">
          "{(seated - chairs).with_noun("guest", "guests")} will become unseated."
        </p>
      }
      if @problem is some(message) { <p class="alert danger" role="alert">{message}</p> }
    </FormDialog>
  }
}
