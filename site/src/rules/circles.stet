// Circles of friends. A circle is just the guests who have its name among their `circles`.
import unicode
import extra/text_order
import ./guests { Guest, GuestId }
import ./plan { Plan }

pub data Circle { key name: Text, members: List<GuestId> }

pub fn all(plan: Plan) -> List<Circle> {
  var members = Map<Text, List<GuestId>>()
  for id, guest in plan.guests {
    for name in guest.circles { members.get_or_insert(name, []).push(id) }
  }

  var found = members.map((name, ids) => Circle { name, members: ids })
  text_order.sort_by(edit found, circle => circle.name)
  found
}

// Typing "choir" joins the circle "Choir", and doesn't start another.
pub fn spelled_as_before(plan: Plan, typed: [Text]) -> List<Text> {
  claim are_as_typed(result, typed)

  spelled_like(all(plan).map(circle => copy circle.name), typed)
}

// No circle is lost or made up, though one may be spelled with other capitals or spaces round it.
pub spec fn are_as_typed(names: [Text], typed: [Text]) -> Bool {
  (every text in typed {
    unicode.trim(text) == "" or any name in names { is_spelling(name, text) }
  })
    and every name in names {
      any text in typed { is_spelling(name, text) }
    }
}

spec fn is_spelling(name: Str, typed: Str) -> Bool {
  unicode.name_key(name) == unicode.name_key(unicode.trim(typed))
}

fn spelled_like(take known: List<Text>, typed: [Text]) -> List<Text> {
  claim are_as_typed(result, typed)

  var names = List<Text>()
  for text in typed {
    name = unicode.trim(text)
    if name.is_empty() { continue }
    spelling = known.first_where(it => unicode.name_key(it) == unicode.name_key(name)) else name
    names.push_unique(spelling)
    known.push(name)
  }

  names
}

// Adds a circle, or puts it in the place of another. If there's already one of its name, its
// members join that. A circle with no members is gone.
pub fn save(edit plan: Plan, circle: Circle, replaces: Text? = none) {
  others = all(plan).map(it => copy it.name).filter(name => replaces != name)
  names = spelled_like(others, [circle.name])
  for id, guest in copy plan.guests {
    joined = if circle.members.has(id) { names } else { [] }

    // A renamed circle keeps its place, since a guest's first circle gives them their color.
    renamed = guest.circles.flat_map(name => if replaces == name { copy joined } else { [name] })
    plan.change_guest(id, Guest { ..guest, circles: spelled_like(others, renamed + joined) })
  }
}
