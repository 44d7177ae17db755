// The way from one chair to another. It bows to the walker's left, so two guests who swap pass on
// opposite sides, and neither hides the other.
import ./floor_plan { Point, ease }

pub data Stroll { from: Point, to: Point }

// How far the curve is pulled to the side, which is enough for two faces to pass.
const bow = 76.0

// `progress` runs from 0 to 1. The walker starts and stops gently.
pub fn Stroll.at(self, progress: F64) -> Point {
  t = ease(progress)
  bend = @bend()
  Point { x: curve(@from.x, bend.x, @to.x, t), y: curve(@from.y, bend.y, @to.y, t) }
}

pub fn Stroll.svg_path(self) -> Text {
  bend = @bend()
  "M{@from.x} {@from.y}Q{bend.x} {bend.y} {@to.x} {@to.y}"
}

fn Stroll.bend(self) -> Point {
  (across, down) = (@to.x - @from.x, @to.y - @from.y)
  scale = bow / (across * across + down * down).sqrt()

  Point { x: (@from.x + @to.x) / 2.0 + down * scale, y: (@from.y + @to.y) / 2.0 - across * scale }
}

fn curve(from: F64, bend: F64, to: F64, t: F64) -> F64 {
  (1.0 - t) * (1.0 - t) * from + 2.0 * t * (1.0 - t) * bend + t * t * to
}
