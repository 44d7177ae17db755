// Where everything stands in the garden. The unit is a hundredth of a guest's width, and a person's
// position is the middle of their face.
import ../rules/party { Chair, Guest, Party }
import ../rules/turns { Turn }

pub data Point { x: F64, y: F64 }

pub type Shape = wide | tall

pub data FloorPlan { party: Party, shape: Shape }

const first_row = 292.0
const row_gap = 228.0

pub fn FloorPlan.columns(self) -> Size {
  match (@party, @shape) {
    (:tea, :tall) => 1
    (:wedding, :wide) => 3
    else => 2
  }
}

pub fn FloorPlan.width(self) -> F64 {
  match (@party, @shape) {
    (:tea, :tall) => 500.0
    (_, :tall) => 660.0
    (:wedding, :wide) => 1260.0
    (_, :wide) => 1060.0
  }
}

pub fn FloorPlan.height(self) -> F64 { @table(@party.tables - 1).y + 156.0 }

pub fn FloorPlan.chair_gap(self) -> F64 {
  if @shape == :wide { 116.0 } else if @party == :tea { 108.0 } else { 98.0 }
}

// The point above the middle of the table, level with its guests' faces.
pub fn FloorPlan.table(self, table: Size) -> Point {
  column = F64(table % @columns()) + 0.5
  Point { x: @width() * column / F64(@columns()), y: first_row + row_gap * F64(table / @columns()) }
}

pub fn FloorPlan.table_width(self) -> F64 { @chair_gap() * F64(@party.chairs_per_table) + 24.0 }

pub fn FloorPlan.chair(self, chair: Chair) -> Point {
  middle = @table(@party.table_of(chair))
  from_middle = F64(chair % @party.chairs_per_table) - F64(@party.chairs_per_table - 1) / 2.0
  Point { ..middle, x: middle.x + from_middle * @chair_gap() }
}

pub const aunt = Point { x: 82.0, y: 108.0 }

// The left and right ends of the dance floor. A wide garden has room for a gramophone beside it.
pub fn FloorPlan.dance_floor(self) -> (F64, F64) {
  (165.0, @width() - if @shape == :wide { 165.0 } else { 12.0 })
}

// Couples fill the floor from the middle outward, in two staggered rows.
pub fn FloorPlan.dancer(self, couple: Size, is_on_left: Bool) -> Point {
  (left, right) = @dance_floor()
  couples = @party.guest_count() / 2
  from_middle = (couple + 1) / 2
  place = (couples - 1) / 2 + if couple % 2 == 1 { from_middle } else { -from_middle }
  x = left + 25.0 + (right - left - 50.0) * (F64(place) + 0.5) / F64(couples)
  Point {
    x: x + if is_on_left { -18.0 } else { 18.0 },
    y: if place % 2 == 0 { 140.0 } else { 116.0 },
  }
}

// Where a guest is dancing after these turns, or none if they're still single.
pub fn FloorPlan.dancing_at(self, turns: [Turn], guest: Guest) -> Point? {
  for couple, turn in turns.filter(turn => turn.is_match()) {
    if turn.involves(guest) { return @dancer(couple, turn.first.guest == guest) }
  }

  none
}
