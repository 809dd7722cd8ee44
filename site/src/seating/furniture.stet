// One table on the floor plan, with its chairs and whoever is on them.
import ../rules/guests { GuestId }
import ../rules/parties
import ../rules/room
import ../rules/tables { Seat, Table, TableId, chair_radius }
import ../store
import ./colors

pub view Furniture(id: TableId) {
  table = store.plan.tables.get(id) else return
  row = parties.row(store.plan, id)
  free = row.count(chair => chair is none)

  <g class="furniture" transform="translate({table.x} {table.y})">
    <g class="table" role="button" tabindex="0" aria-label="Table {table.name}">
      <Top table={table}/>
      <g transform={label_transform(table)}>
        <text class="name" y="-1" font-size={fitted(table.name, 17, name_room(table))}>
          {table.name}
        </text>
        <text class="free" y="15">
          if free == 0 { "full" } else { "{free} free" }
        </text>
      </g>
    </g>
    for chair in room.linked_chairs(store.plan, id) {
      from = table.chair_offset(chair)
      to = table.chair_offset((chair + 1) % table.chairs)
      <line class="link" x1={from.x} y1={from.y} x2={to.x} y2={to.y}/>
    }
    for chair, occupant in row key chair {
      <Chair table={table} seat={Seat { table: id, chair }} occupant={occupant}/>
    }
  </g>
}

view Top(table: Table) {
  half = table.half_length()

  match table.shape {
    :round => <circle class="top" r={table.ring() - chair_radius - 4}/>
    :across => <rect class="top" x={-half} y="-26" width={2 * half} height="52" rx="8"/>
    :down => <rect class="top" x="-26" y={-half} width="52" height={2 * half} rx="8"/>
    :top => <rect class="top" x={-half} y="2" width={2 * half} height="52" rx="8"/>
  }
}

fn label_transform(table: Table) -> Text {
  match table.shape {
    :round | :across => ""
    :down => "rotate(-90)"
    :top => "translate(0 28)"
  }
}

fn name_room(table: Table) -> Int {
  2
    * (if table.shape == :round {
      table.ring() - chair_radius - 8
    } else {
      table.half_length() - 6
    })
}

// The font size at which some text fits a width, going by a typical letter.
fn fitted(text: Str, largest: Int, width: Int) -> F64 {
  min(F64(largest), F64(width) / (0.53 * F64(max(1, text.char_count()))))
}

view Chair(table: Table, seat: Seat, occupant: GuestId?) {
  at = table.chair_offset(seat.chair)
  place = "{table.name}, chair {seat.chair + 1}"

  <g class="chair" transform="translate({at.x} {at.y})" role="button" aria-label={place}>
    if occupant is some(id) {
      <Sitter id={id}/>
    } else {
      <circle class="vacant" r={chair_radius - 4}/>
    }
  </g>
}

view Sitter(id: GuestId) {
  guest = store.plan.guests.get(id) else return
  radius = if guest.age == :child { chair_radius - 5 } else { chair_radius }

  <g class="sitter tone-{colors.hue_of(guest)}">
    <circle r={radius}/>
    <text y="4.5" font-size={fitted(guest.first_name, 14, 2 * radius - 6)}>{guest.first_name}</text>
    if store.plan.pinned.has(id) {
      <g class="pin" transform="translate(0 -22)"><line y2="9"/><circle r="4.5"/></g>
    }
    for i, baby in babies_held_by(id) key i {
      <g class="baby" transform="translate({17 - 16 * i} 20)">
        <circle r="9"/>
        <text y="3.5">{baby.chars.list().first() else '?'}</text>
      </g>
    }
  </g>
}

live laps = parties.babies(store.plan).map(baby => {
  (parties.lap_of(store.plan, store.plan.guests[baby]), copy store.plan.guests[baby].first_name)
})

fn babies_held_by(id: GuestId) -> List<Text> {
  @laps.filter(((adult, _)) => adult == id).map(((_, name)) => Text(name))
}
