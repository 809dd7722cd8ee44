// The guests who have been picked up, by a drag or by a click, and where they would land.
import browser
import page
import extra/sortable/dragging { Point }
import widgets/toasts
import ../rules/errands { Errand }
import ../rules/guests { GuestId, HouseholdId }
import ../rules/parties
import ../rules/placing
import ../rules/plan { Plan, Refusal }
import ../rules/room { Spot }
import ../rules/tables { Seat }
import ../rules/welcome
import ../store
import ../wording

// `household` is given if they were picked up as one from a chair, and not from Unseated.
pub data Handful { ids: List<GuestId> = [], household: HouseholdId? = none }

pub var drags_households = true

var held = Handful {}
var errand = store.begin()
var aim: Spot? = none

live drag = dragging.drag<(Errand, Handful)>(
  on.lift: lift(value.0, value.1),
  on.follow: @aim = spot_under(@drag.pointer),
  on.drop: drop(),
  on.cancel: let_go(),
)

pub live bounds = room.bounds(store.plan)

// The plan can change while they're held, by Undo or from another tab.
pub live movers = @held.ids.filter(id => {
  store.plan.is_free_to_move(id) and store.allows(@errand.also_for([:guest(id)]))
})

live moving = Handful { ..@held, ids: @movers }
pub live held_name = parties.name(store.plan, @movers)
pub live is_dragging = @drag.is_lifted and not @movers.is_empty()
pub live is_choosing = not @drag.is_lifted and not @movers.is_empty()
pub live aimed_table = if @movers.is_empty() { none } else { @aim?.table_id() }
pub live landing = if @aim is some(spot) { landing_at(spot) } else { [] }

pub live welcomes = Map.of(
  if @movers.is_empty() { [] } else { store.plan.tables.keys() },
  table => (table, welcome.at(store.wedding, @movers, table)),
)

fn Handful.drop(self, edit plan: Plan, spot: Spot) {
  if @household is some(household) {
    placing.drop_household(edit plan, household, @ids, spot)
  } else {
    placing.drop(edit plan, @ids, spot)
  }
}

fn Handful.unseat(self, edit plan: Plan) {
  if @household is some(household) {
    placing.unseat_household(edit plan, household, @ids)
  } else {
    placing.unseat_all(edit plan, @ids)
  }
}

fn landing_at(spot: Spot) -> List<Seat> {
  if @movers.is_empty() { return [] }
  var plan = copy store.plan
  @moving.drop(edit plan, spot) catch _ { return [] }
  @movers.filter_map(id => copy plan.seats.get(id))
}

pub fn set_drags_households(is_on: Bool) { @drags_households = is_on }

// A guest's party, with that guest first so that it's they who land on the chosen chair.
pub fn party_led_by(id: GuestId) -> Handful {
  household = store.plan.guests.get(id)?.household else return Handful {}
  others = parties.party(store.plan, household).filter(other => other != id)
  Handful { ids: [id] + others, household }
}

pub fn press_guest(id: GuestId, event: PointerEvent) {
  takes_party = @drags_households != event.shift and not store.plan.pinned.has(id)
  press(if takes_party { party_led_by(id) } else { Handful { ids: [id] } }, event)
}

pub fn press(handful: Handful, event: PointerEvent) {
  // Otherwise the floor plan would pan too.
  event.stop_propagation()
  @drag.begin((store.begin(), copy handful), event.handle)
}

fn lift(begun: Errand, handful: Handful) {
  @drag.capture_in(floor_element())
  hold(begun, handful)
  @aim = spot_under(@drag.pointer)
}

// A drag's release is sent here, so that it isn't also a click on whatever was dragged.
pub fn floor_element() -> HTMLElement {
  document.get_element_by_id("floor")?.as<HTMLElement>()
    else panic("a drag begins beside the floor")
}

pub fn pick_up(handful: Handful) { hold(store.begin(), handful) }

fn hold(begun: Errand, handful: Handful) {
  (@errand, @held, @aim) = (begun, handful, none)
  if @movers.is_empty() and handful.ids.first() is some(id) {
    toasts.show(
      wording.refusal(store.plan, if store.plan.pinned.has(id) { :pinned(id) } else { :gone })
    )
  }
}

pub fn hover(spot: Spot?) {
  if @is_choosing { @aim = spot }
}

pub fn let_go() {
  @drag.stop()
  (@held, @aim) = (Handful {}, none)
}

fn move_held(make_move: pure fn(Handful, edit Plan) fails Refusal) -> ignorable Bool {
  handful = copy @moving
  not handful.ids.is_empty()
    and store.finish(
      @errand.also_for(errands.for_guests(handful.ids)),
      it => make_move(handful, edit it.plan),
    )
}

// If they don't fit, they're still held, so that another place can be chosen.
pub fn put_down(spot: Spot) {
  were_seated = store.plan.seats.keys()
  if not move_held((handful, plan) => handful.drop(edit plan, spot)) { return }
  let_go()
  for id in were_seated.filter(id => not store.plan.seats.has(id)) {
    toasts.show("{wording.short_name(store.plan, id)} gave up that chair, and is now unseated.")
  }
}

fn drop() {
  if spot_under(@drag.pointer) is some(spot) {
    put_down(spot)
  } else if is_over("#waiting", @drag.pointer) {
    move_held((handful, plan) => handful.unseat(edit plan))
  }

  let_go()
}

fn is_over(selector: Str, pointer: Point) -> Bool {
  box = page.rect(selector) else return false
  0.0 <= pointer.x - box.x <= box.width and 0.0 <= pointer.y - box.y <= box.height
}

// When the plan is zoomed in, part of the room lies hidden behind the lists at its sides.
fn spot_under(pointer: Point) -> Spot? {
  if not is_over("#drawing", pointer) { return none }
  room.spot_at(store.plan, try in_room(pointer))
}

// Turns a point of the window into a point of the room.
pub fn in_room(pointer: Point) -> tables.Point? {
  box = try page.rect("#room")
  scale = F64(@bounds.width) / box.width
  tables.Point {
    x: F64(@bounds.left) + (pointer.x - box.x) * scale,
    y: F64(@bounds.top) + (pointer.y - box.y) * scale,
  }
}

// The names that follow the pointer during a drag.
pub view Ghost() {
  if @is_dragging {
    <div class="ghost-names" style.left="{@drag.pointer.x}px" style.top="{@drag.pointer.y}px">
      {wording.capitalized(@held_name)}
      if @movers.size > 1 { <b>"{@movers.size}"</b> }
    </div>
  }
}
