// The tables, where their chairs stand, and which tables adjoin. Lengths are roughly centimeters.
import json { Json }
import math
import ./guests { Name }

pub const most_chairs = 30
pub const room_limit = 5000
pub const chair_radius = 26

// The distance from the middle of one chair to the middle of the next.
const chair_pitch = 58

// The distance from the middle line of a straight table to the middle of its chairs.
const chair_offset = 56

// Two tables adjoin if their chairs are no further apart than this.
const earshot = 90

pub type TableId = distinct Int
pub type ChairCount = Int where 1 <= it <= most_chairs, "A table has from 1 to 30 chairs."
pub type Coordinate = Int where -room_limit <= it <= room_limit

pub table Shape | label: Str {
  round         | "Round"
  across        | "Long, across the room"
  down          | "Long, down the room"
  top           | "Top table, with chairs on one side"
}

pub data Table is Json {
  name: Name,
  shape: Shape,
  chairs: ChairCount,
  x: Coordinate,
  y: Coordinate,
}

// Chairs are numbered clockwise from 0, so neighbors have consecutive numbers.
pub data Seat is Json { table: TableId, chair: Int }

pub data Point { x: F64, y: F64 }

// The floor that a table and its chairs cover: a rectangle, grown on every side by `rounding`.
pub data Footprint { half_width: Int, half_depth: Int, rounding: Int }

// The radius of the circle on which a round table's chairs stand.
pub fn Table.ring(self) -> Int { max(@chairs, 8) * 19 / 2 + 2 }

fn Table.chairs_a_side(self) -> Int {
  if @shape == :top { @chairs } else { (@chairs + 1) / 2 }
}

// Half the length of a straight table, which is never too short to carry its name.
pub fn Table.half_length(self) -> Int { max(@chairs_a_side(), 2) * chair_pitch / 2 }

pub fn Table.footprint(self) -> Footprint {
  along = @half_length() - chair_radius
  match @shape {
    :round => Footprint { half_width: 0, half_depth: 0, rounding: @ring() + chair_radius }
    :across => Footprint { half_width: along, half_depth: chair_offset, rounding: chair_radius }
    :down => Footprint { half_width: chair_offset, half_depth: along, rounding: chair_radius }
    :top => Footprint { half_width: along, half_depth: chair_offset / 2, rounding: chair_radius }
  }
}

// The middle of a chair, measured from the middle of its table's footprint.
pub fn Table.chair_offset(self, chair: Int) -> Point {
  side = @chairs_a_side()
  is_first_side = chair < side
  place = if is_first_side { chair } else { 2 * side - 1 - chair }
  along = F64((2 * place + 1 - side) * chair_pitch) / 2.0
  out = F64(if is_first_side { chair_offset } else { -chair_offset })
  match @shape {
    :round => {
      angle = 2.0 * math.pi * F64(chair) / F64(@chairs)
      Point { x: F64(@ring()) * angle.sin(), y: -F64(@ring()) * angle.cos() }
    }
    :across => Point { x: along, y: -out }
    :down => Point { x: out, y: along }
    :top => Point { x: along, y: -out / 2.0 }
  }
}

// The middle of a chair, in the room.
pub fn Table.chair_point(self, chair: Int) -> Point {
  offset = @chair_offset(chair)
  Point { x: F64(@x) + offset.x, y: F64(@y) + offset.y }
}

// Whether the last chair is next to the first, or faces it across the end of the table.
pub fn Table.is_circuit(self) -> Bool { @shape != :top }

pub fn Table.is_within(self, distance: Int, other: Table) -> Bool {
  (mine, theirs) = (@footprint(), other.footprint())
  across = max(0, (@x - other.x).abs() - mine.half_width - theirs.half_width)
  down = max(0, (@y - other.y).abs() - mine.half_depth - theirs.half_depth)
  reach = mine.rounding + theirs.rounding + distance
  across * across + down * down <= reach * reach
}

pub fn Table.adjoins(self, other: Table) -> Bool { @is_within(earshot, other) }

// So a feud is noticed whichever of the two guests is looked at first.
pub proof fn adjoining_is_mutual(one: Table, other: Table) {
  claim one.adjoins(other) == other.adjoins(one)
}
