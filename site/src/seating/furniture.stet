// One table on the floor plan, with its chairs and whoever is on them.
import ../rules/parties
import ../rules/room
import ../rules/tables { Seat, Table, TableId, chair_radius }
import ../table_top { TableTop }
import ./advice
import ./arranging
import ./chair { Chair, fitted }
import ./hand
import ./table_form

pub view Furniture(id: TableId) {
  fn choose() {
    if hand.is_choosing { hand.put_down(:table(id)) } else { table_form.open(id) }
  }

  fn leave() {
    hand.hover(none)
    arranging.stop_nudging()
  }

  table = arranging.shown(id) else return
  row = parties.row(advice.shown_plan, id)

  <g class="furniture" transform="translate({table.x} {table.y})">
    <g
      class="table {outlook(id)?.name else "idle"}"
      class.aimed={hand.aimed_table == id}
      class.adjoining={arranging.adjoins_moving(id)}
      role="button"
      tabindex="0"
      aria-label="Table {table.name}"
      on.pointerdown={arranging.press(id, event)}
      on.keydown={arranging.press_key(id, event)}
      on.pointerenter={hand.hover(:table(id))}
      on.pointerleave={hand.hover(none)}
      on.focus={hand.hover(:table(id))}
      on.blur={leave()}
      on.click={choose()}
      on.keydown.enter.prevent={choose()}
      on.keydown.space.prevent={choose()}
    >
      <TableTop class="top" table={table}/>
      <g transform={label_transform(table)}>
        <text class="name" y="-1" font-size={fitted(table.name, 17, name_room(table))}>
          {table.name}
        </text>
        <text class="free" y="15">{caption(id, row.count(chair => chair is none))}</text>
      </g>
    </g>
    for chair in room.linked_chairs(advice.shown_plan, id) {
      from = table.chair_offset(chair)
      to = table.chair_offset((chair + 1) % table.chairs)
      <line class="link" x1={from.x} y1={from.y} x2={to.x} y2={to.y}/>
    }
    for chair, occupant in row key chair {
      <Chair table={table} seat={Seat { table: id, chair }} occupant={occupant}/>
    }
  </g>
}

// How a table looks to the guests who are being moved.
type Outlook = cramped | tense | friendly | strangers

fn outlook(id: TableId) -> Outlook? {
  welcome = try hand.welcomes.get(id)
  if welcome.room < hand.movers.size { return :cramped }
  if welcome.has_feud { :tense } else if welcome.friends > 0 { :friendly } else { :strangers }
}

fn caption(id: TableId, free: Int) -> Text {
  if arranging.adjoins_moving(id) { return "adjoining" }
  match outlook(id) {
    some(:cramped) => "no room"
    some(:tense) => "feud nearby"
    some(:friendly) => "knows {hand.welcomes[id].friends}"
    some(:strangers) => "knows nobody"
    none => if free == 0 { "full" } else { "{free} free" }
  }
}

fn label_transform(table: Table) -> Text {
  match table.shape {
    :round | :across => ""
    :down => "rotate(-90)"
    :top => "translate(0 28)"
  }
}

fn name_room(table: Table) -> Int {
  2
    * (if table.shape == :round {
      table.ring() - chair_radius - 8
    } else {
      table.half_length() - 6
    })
}
