// One chair on the floor plan, and whoever is on it.
import ../rules/guests { GuestId }
import ../rules/parties
import ../rules/tables { Seat, Table, chair_radius }
import ../store
import ./colors
import ./finder
import ./guest_menu
import ./hand

pub view Chair(table: Table, seat: Seat, occupant: GuestId?) {
  fn choose() {
    if hand.is_choosing {
      hand.put_down(:chair(seat))
    } else if occupant is some(id) {
      guest_menu.open(id, "#chair-{Int(seat.table)}-{seat.chair}")
    }
  }

  at = table.chair_offset(seat.chair)
  name = occupant.map(id => parties.name(store.plan, [id]))

  <g
    id="chair-{Int(seat.table)}-{seat.chair}"
    class="chair"
    class.landing={hand.landing.has(seat)}
    transform="translate({at.x} {at.y})"
    role="button"
    tabindex={if occupant is none and not hand.is_choosing { -1 } else { 0 }}
    aria-label="{name else "Empty"}, {table.name} chair {seat.chair + 1}"
    data-tip={name}
    on.pointerdown={
      if occupant is some(id) {
        hand.press_guest(id, event)
      } else if hand.is_choosing {
        event.stop_propagation()
      }
    }
    on.pointerenter={hand.hover(:chair(seat))}
    on.pointerleave={hand.hover(none)}
    on.focus={hand.hover(:chair(seat))}
    on.blur={hand.hover(none)}
    on.click={choose()}
    on.keydown.enter.prevent={choose()}
    on.keydown.space.prevent={choose()}
  >
    <circle class="halo" r={chair_radius + 4}/>
    if occupant is some(id) {
      <Sitter id={id}/>
    } else {
      <circle class="vacant" r={chair_radius - 4}/>
    }
  </g>
}

view Sitter(id: GuestId) {
  guest = store.plan.guests.get(id) else return
  radius = if guest.age == :child { chair_radius - 5 } else { chair_radius }

  <g
    class="sitter tone-{colors.hue_of(guest)}"
    class.faded={hand.movers.has(id) or finder.is_passed_over(guest)}
  >
    <circle r={radius}/>
    <text y="4.5" font-size={fitted(guest.first_name, 14, 2 * radius - 6)}>{guest.first_name}</text>
    if store.plan.pinned.has(id) {
      <g class="pin" transform="translate(0 -22)"><line y2="9"/><circle r="4.5"/></g>
    }
    for i, baby in babies_held_by(id) key i {
      <g class="baby" transform="translate({17 - 16 * i} 20)">
        <circle r="9"/>
        <text y="3.5">{baby.chars.list().first() else '?'}</text>
      </g>
    }
  </g>
}

live laps = parties.babies(store.plan).map(baby => {
  (parties.lap_of(store.plan, store.plan.guests[baby]), copy store.plan.guests[baby].first_name)
})

fn babies_held_by(id: GuestId) -> List<Text> {
  @laps.filter(((adult, _)) => adult == id).map(((_, name)) => Text(name))
}

// The font size at which some text fits a width, going by a typical letter.
pub fn fitted(text: Str, largest: Int, width: Int) -> F64 {
  min(F64(largest), F64(width) / (0.53 * F64(max(1, text.char_count()))))
}
