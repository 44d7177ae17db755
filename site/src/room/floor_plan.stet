// Where everything stands in the garden. The unit is a hundredth of a guest's width, and a person's
// position is the middle of their face.
import ../rules/party { Chair, Guest, Party }
import ../rules/turns { Turn }

pub data Point { x: F64, y: F64 }

pub type Shape = wide | tall

// The garden has an arrangement for each shape of window. This is how far the tables have come from
// the tall one toward the wide one, in the milliseconds that it takes to move them.
pub type Wideness = Int where 0 <= it <= fully_wide

pub const fully_wide = 1500

pub data FloorPlan { party: Party, wideness: Wideness }

const first_row = 292.0
const row_gap = 228.0

pub fn FloorPlan.suiting(party: Party, shape: Shape) -> FloorPlan {
  claim result.party == party and result.wideness == if shape == :wide { 1500 } else { 0 }

  FloorPlan { party, wideness: if shape == :wide { fully_wide } else { 0 } }
}

// From 0 in the tall arrangement to 1 in the wide one.
pub fn FloorPlan.progress(self) -> F64 { F64(@wideness) / F64(fully_wide) }

data Arrangement { columns: Size, width: F64, chair_gap: F64 }

table arrangement(party: Party, shape: Shape) -> Arrangement {
  :tea     | :tall => Arrangement { columns: 1, width: 500.0, chair_gap: 108.0 }
  _        | :tall => Arrangement { columns: 2, width: 660.0, chair_gap: 98.0 }
  :wedding | :wide => Arrangement { columns: 3, width: 1260.0, chair_gap: 116.0 }
  _        | :wide => Arrangement { columns: 2, width: 1060.0, chair_gap: 116.0 }
}

// Whether a party's tables are in other rows and columns in a window of the other shape.
pub fn is_rearranged(party: Party) -> Bool {
  claim result == (party != :supper)

  arrangement(party, :tall).columns != arrangement(party, :wide).columns
}

fn Arrangement.table(self, table: Size) -> Point {
  column = F64(table % @columns) + 0.5
  Point { x: @width * column / F64(@columns), y: first_row + row_gap * F64(table / @columns) }
}

fn FloorPlan.tall(self) -> Arrangement { arrangement(@party, :tall) }

fn FloorPlan.wide(self) -> Arrangement { arrangement(@party, :wide) }

// What a distance across the garden is now, given what it is in each arrangement.
fn FloorPlan.across(self, tall: F64, wide: F64) -> F64 { tall + (wide - tall) * ease(@progress()) }

// The same for a distance down it. A table that changes rows pulls out into the aisle between them
// at the start, and pulls in at the end, so that it passes the others without hiding a face.
fn FloorPlan.down(self, tall: F64, wide: F64) -> F64 {
  (pulled_out, pulled_in) = (ease(@progress() / 0.3), ease((@progress() - 0.7) / 0.3))
  tall + (wide - tall) * (pulled_out + pulled_in) / 2.0
}

// Goes from 0 to 1 as `progress` does, but starts and stops gently.
pub fn ease(progress: F64) -> F64 {
  t = progress.clamp(0.0, 1.0)
  t * t * (3.0 - 2.0 * t)
}

pub fn FloorPlan.width(self) -> F64 { @across(@tall().width, @wide().width) }

pub fn FloorPlan.height(self) -> F64 { @table(@party.tables - 1).y + 156.0 }

pub fn FloorPlan.chair_gap(self) -> F64 { @across(@tall().chair_gap, @wide().chair_gap) }

// The point above the middle of the table, level with its guests' faces.
pub fn FloorPlan.table(self, table: Size) -> Point {
  (tall, wide) = (@tall().table(table), @wide().table(table))
  Point { x: @across(tall.x, wide.x), y: @down(tall.y, wide.y) }
}

pub fn FloorPlan.table_width(self) -> F64 { @chair_gap() * F64(@party.chairs_per_table) + 24.0 }

pub fn FloorPlan.chair(self, chair: Chair) -> Point {
  middle = @table(@party.table_of(chair))
  from_middle = F64(chair % @party.chairs_per_table) - F64(@party.chairs_per_table - 1) / 2.0
  Point { ..middle, x: middle.x + from_middle * @chair_gap() }
}

pub const aunt = Point { x: 82.0, y: 108.0 }

// Between the aunt and the dance floor, and far enough back that no bubble reaches her face.
pub const winnie = Point { x: 150.0, y: 82.0 }

// The left and right ends of the dance floor. A wide garden has room for a gramophone beside it.
pub fn FloorPlan.dance_floor(self) -> (F64, F64) { (165.0, @width() - @across(12.0, 165.0)) }

// Couples fill the floor from the middle outward, in two staggered rows.
pub fn FloorPlan.dancer(self, couple: Size, is_on_left: Bool) -> Point {
  (left, right) = @dance_floor()
  couples = @party.guest_count() / 2
  from_middle = (couple + 1) / 2
  place = (couples - 1) / 2 + if couple % 2 == 1 { from_middle } else { -from_middle }
  x = left + 25.0 + (right - left - 50.0) * (F64(place) + 0.5) / F64(couples)
  Point {
    x: x + if is_on_left { -18.0 } else { 18.0 },
    y: if place % 2 == 0 { 140.0 } else { 116.0 },
  }
}

// Where a guest is dancing after these turns, or none if they're still single.
pub fn FloorPlan.dancing_at(self, turns: [Turn], guest: Guest) -> Point? {
  for couple, turn in turns.filter(turn => turn.is_match()) {
    if turn.involves(guest) { return @dancer(couple, turn.first.guest == guest) }
  }

  none
}
