// Moving the tables round the room.
import extra/sortable/dragging
import ../rules/errands { Errand }
import ../rules/plan { Refusal }
import ../rules/tables { Coordinate, Table, TableId, room_limit }
import ../store
import ./advice
import ./hand

// Tables line up more easily when they move in steps.
const grid = 10

// A table that's being dragged, and the point of the room at which it was taken hold of.
data Grip { errand: Errand, table: TableId, from_x: F64, from_y: F64 }

var grip: Grip? = none

// How far the table has been dragged. It's saved only when it's dropped.
var shift = (0, 0)

// The table that the arrow keys have moved, for as long as it keeps the focus.
var nudged: TableId? = none

live drag = dragging.drag<Grip>(
  on.lift: lift(value),
  on.follow: follow(),
  on.drop: drop(),
  on.cancel: @grip = none,
)

pub live is_dragging = @grip is not none

// A table as it should be drawn now.
pub fn shown(id: TableId) -> Table? {
  table = try advice.shown_plan.tables.get(id)
  if @grip?.table == id { shifted(table, @shift.0, @shift.1) } else { table }
}

// Whether a table would adjoin the one that's being moved, by a drag or by the keys.
pub fn adjoins_moving(id: TableId) -> Bool {
  // While guests are held, each table says how it would suit them instead.
  if not hand.movers.is_empty() { return false }
  moving = @grip?.table else @nudged else return false
  moving != id
    and shown(moving) is some(table)
    and shown(id) is some(other)
    and table.adjoins(other)
}

pub fn press(table: TableId, event: PointerEvent) {
  event.stop_propagation()
  if hand.is_choosing { return }
  from = hand.in_room(dragging.Point { x: event.client_x, y: event.client_y }) else return
  errand = store.begin([:table(table)])
  @drag.begin(Grip { errand, table, from_x: from.x, from_y: from.y }, event.handle)
}

pub fn press_key(id: TableId, event: KeyEvent) {
  (across, down) = match event.key {
    "ArrowLeft" => (-grid, 0)
    "ArrowRight" => (grid, 0)
    "ArrowUp" => (0, -grid)
    "ArrowDown" => (0, grid)
    else => return
  }

  event.prevent_default()
  event.stop_propagation()
  @nudged = id
  move(store.begin([:table(id)]), id, across, down)
}

pub fn stop_nudging() { @nudged = none }

fn lift(taken: Grip) {
  @drag.capture_in(hand.floor_element())
  (@grip, @shift) = (taken, (0, 0))
  follow()
}

fn follow() {
  taken = @grip else return
  to = hand.in_room(@drag.pointer) else return
  @shift = (snapped(to.x - taken.from_x), snapped(to.y - taken.from_y))
}

fn drop() {
  taken = replace(edit @grip, none) else return
  move(taken.errand, taken.table, @shift.0, @shift.1)
}

fn move(errand: Errand, id: TableId, across: Int, down: Int) {
  store.finish(errand, it => {
    moved = shifted(it.plan.tables.get(id) else fail Refusal.gone, across, down)
    it.plan.change_table(id, moved)
  })
}

fn snapped(distance: F64) -> Int {
  (distance / F64(grid)).round().to_int_clamped(-room_limit, room_limit) * grid
}

fn shifted(table: Table, across: Int, down: Int) -> Table {
  Table { ..table, x: within_room(table.x + across), y: within_room(table.y + down) }
}

fn within_room(at: Int) -> Coordinate { at.clamp(-room_limit, room_limit) }
