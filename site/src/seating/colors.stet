// Each circle has a color, and a guest wears that of their first circle.
import ../rules/circles
import ../rules/guests { Guest }
import ../store

const hue_count = 16

pub live circle_names = circles.all(store.plan).map(circle => copy circle.name)

// It's the number of a `tone-` class, or 0 for plain gray.
pub fn hue_of_circle(name: Str) -> Int { (@circle_names.find(name) else return 0) % hue_count + 1 }

pub fn hue_of(guest: Guest) -> Int { hue_of_circle(guest.circles.first() else return 0) }

pub view Legend() {
  <ul class="legend" aria-label="Circles">
    for name in @circle_names {
      <li class="tone-{hue_of_circle(name)}">{name}</li>
    }
  </ul>
}
