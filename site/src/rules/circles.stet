// Circles of friends. A circle is just the guests who have its name among their `circles`.
import unicode
import extra/text_order
import ./guests { Guest, GuestId }
import ./plan { Plan }

pub data Circle { key name: Text, members: List<GuestId> }

pub fn all(plan: Plan) -> List<Circle> {
  var members = Map<Text, List<GuestId>>()
  for id, guest in plan.guests {
    for name in guest.circles { members.get_or_insert(name, []).push(id) }
  }

  var found = members.map((name, ids) => Circle { name, members: ids })
  text_order.sort_by(edit found, circle => circle.name)
  found
}

// Typing "choir" joins the circle "Choir", and doesn't start another.
pub fn spelled_as_before(plan: Plan, typed: [Text]) -> List<Text> {
  var known = all(plan).map(circle => copy circle.name), names = List<Text>()
  for text in typed {
    name = unicode.trim(text)
    if name.is_empty() { continue }
    spelling = known.first_where(it => unicode.name_key(it) == unicode.name_key(name)) else name
    names.push_unique(spelling)
    known.push(name)
  }

  names
}

pub fn remove(edit plan: Plan, name: Str) {
  for id, guest in copy plan.guests {
    if guest.circles.has(name) {
      plan.change_guest(id, Guest { ..guest, circles: guest.circles.filter(it => it != name) })
    }
  }
}

// If there's already a circle of that name, these members join it.
pub fn add(edit plan: Plan, circle: Circle) {
  for id in circle.members {
    guest = copy plan.guests.get(id) else continue
    names = spelled_as_before(plan, guest.circles + [circle.name])
    plan.change_guest(id, Guest { ..guest, circles: names })
  }
}
