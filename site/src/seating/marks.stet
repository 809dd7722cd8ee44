// What's drawn over the tables: a mark for each concern, and arrows for the repair that's pointed
// at.
import ../rules/concerns { Concern }
import ../rules/guests { GuestId }
import ../rules/parties
import ../rules/plan { Plan }
import ../rules/repair { Repair }
import ../rules/tables { Point, chair_radius }
import ../store
import ./advice
import ./arranging
import ./chair { fitted }

pub view Marks() {
  <g class="marks" aria-hidden="true">
    if advice.previewed is some(repair) {
      <Preview repair={repair}/>
    } else if not arranging.is_dragging {
      for concern in advice.listed key concern { <Mark concern={concern}/> }
    }
  </g>
}

fn point_of(plan: Plan, id: GuestId) -> Point? {
  seat = try plan.seats.get(id)
  plan.tables[seat.table].chair_point(seat.chair)
}

fn guests_in(concern: Concern) -> List<GuestId> {
  match concern {
    :feud(one, other, _) => [one, other].filter_map(id => parties.sitter(store.plan, id))
    :child_alone(id, _) | :lonely(id, _) => [id]
    :split(household) | :scattered(household) => parties.party(store.plan, household)
    :no_lap(_) | :waiting(_) | :empty_chairs(_, _) => []
  }
}

view Mark(concern: Concern) {
  points = guests_in(concern).filter_map(id => point_of(store.plan, id))

  <g
    class="mark"
    class.grave={concern is :feud(_, _, _) | :child_alone(_, _)}
    class.open={advice.opened == concern}
  >
    if concern is :feud(_, _, _) and points is [from, to] {
      <path class="feud" d={curve(from, to)}/>
    }
    for i, point in points key i {
      <g transform="translate({point.x} {point.y})">
        <circle class="ring" r={chair_radius + 1}/>
        <circle class="flag" cx="19" cy="-19" r="8"/>
        <text x="19" y="-15">"!"</text>
      </g>
    }
  </g>
}

view Preview(repair: Repair) {
  movers =
    repair.after.seats.keys().filter(id => repair.before.seats.get(id) != repair.after.seats[id])

  <marker
    id="arrowhead"
    viewBox="0 0 6 6"
    refX="4"
    refY="3"
    markerWidth="4"
    markerHeight="4"
    orient="auto"
  >
    <path d="M0 0 6 3 0 6z"/>
  </marker>
  for id in movers key id {
    to = point_of(repair.after, id) else continue
    name = repair.after.guests[id].first_name
    <g class="arrival" transform="translate({to.x} {to.y})">
      <circle r={chair_radius + 1}/>
      <text y="4.5" font-size={fitted(name, 14, 2 * chair_radius - 6)}>{name}</text>
    </g>
  }
  for id in movers key id {
    if repair.before.table_of(id) != repair.after.table_of(id)
        and point_of(repair.before, id) is some(from)
        and point_of(repair.after, id) is some(to) {
      <path class="arrow" d={curve(from, to)} marker-end="url(#arrowhead)"/>
    }
  }
}

// A gentle arc from the edge of one chair to the edge of another.
fn curve(from: Point, to: Point) -> Text {
  bend = Point {
    x: (from.x + to.x) / 2.0 + (to.y - from.y) / 6.0,
    y: (from.y + to.y) / 2.0 - (to.x - from.x) / 6.0,
  }

  (start, end) = (edge_toward(from, bend), edge_toward(to, bend))
  "M{start.x} {start.y} Q{bend.x} {bend.y} {end.x} {end.y}"
}

fn edge_toward(chair: Point, target: Point) -> Point {
  angle = (target.y - chair.y).atan2(target.x - chair.x)
  reach = F64(chair_radius + 3)
  Point { x: chair.x + reach * angle.cos(), y: chair.y + reach * angle.sin() }
}
