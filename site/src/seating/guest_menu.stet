// The menu that opens when a seated guest is clicked.
import icons { Icon }
import widgets/menus { MenuItem }
import ../guests/guest_form
import ../guests/replies
import ../rules/errands { Errand }
import ../rules/guests { GuestId }
import ../rules/parties
import ../store
import ./hand { Handful }

// The text is a selector for the guest's chair.
var opened: (Errand, GuestId, Text)? = none

pub fn open(id: GuestId, chair: Text) { @opened = (store.begin([:guest(id)]), id, chair) }

pub view GuestMenu() {
  (errand, id, chair) = @opened else return

  if not store.allows(errand) { return }

  guest = store.plan.guests.get(id) else return
  party = hand.party_led_by(id)

  <menus.ContextMenu
    anchor={:element(chair)}
    popup_label={guest.full_name()}
    on.close={@opened = none}
  >
    <p class="who">
      <b>{guest.full_name()}</b>
      <small>{guest.circles.join(" · ")}</small>
    </p>
    if store.plan.pinned.has(id) {
      <MenuItem on.click={set_pinned(errand, id, false)}>
        <Icon name={icons.pin_off}/>"Unpin"
      </MenuItem>
    } else {
      <Moves id={id} party={party} name={guest.first_name}/>
      <MenuItem on.click={set_pinned(errand, id, true)}>
        <Icon name={icons.pin}/>"Pin to this chair"
      </MenuItem>
      <MenuItem on.click={store.finish(errand, it => it.plan.unseat(id))}>
        <Icon name={icons.log_out}/>"Unseat"
      </MenuItem>
    }
    <hr/>
    <MenuItem on.click={guest_form.add_partner(id)}>
      <Icon name={icons.user_round_plus}/>"Add a partner"
    </MenuItem>
    <MenuItem on.click={replies.set([id], :declined)}>
      <Icon name={icons.user_round_x}/>"Can't come"
    </MenuItem>
    if party.ids.size > 1 {
      <MenuItem on.click={replies.set(parties.members(store.plan, guest.household), :declined)}>
        <Icon name={icons.house}/>"None of the household can come"
      </MenuItem>
    }
    <MenuItem on.click={guest_form.open(id)}><Icon name={icons.pencil}/>"Change details"</MenuItem>
  </menus.ContextMenu>
}

view Moves(id: GuestId, party: Handful, name: Text) {
  if party.ids.size > 1 {
    <MenuItem on.click={hand.pick_up(party)}>
      <Icon name={icons.users}/>"Move the household"
    </MenuItem>
  }
  <MenuItem on.click={hand.pick_up(Handful { ids: [id] })}>
    <Icon name={icons.move}/>
    if party.ids.size > 1 { "Move only {name}" } else { "Move {name}" }
  </MenuItem>
}

fn set_pinned(errand: Errand, id: GuestId, is_pinned: Bool) {
  store.finish(errand, it => it.plan.set_pinned(id, is_pinned))
}
