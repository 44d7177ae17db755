// How fast the tables are moved, when the window changes shape in the middle of an evening.
import ../room/floor_plan { FloorPlan, Shape }

// Where the tables are once they've been watched for a little longer.
pub fn move_tables(from: FloorPlan, shape: Shape, watched: Duration) -> FloorPlan {
  require watched >= 0s
  claim result.party == from.party

  // They come nearer to their places by just the time that was watched, until they're there. The
  // whole way takes a second and a half.
  claim result.wideness == match shape {
    :wide => min(from.wideness + watched.ms(), 1500)
    :tall => max(from.wideness - watched.ms(), 0)
  }

  // However the window has changed, they never jump.
  claim from.wideness - watched.ms() <= result.wideness <= from.wideness + watched.ms()

  (goal, reach) = (FloorPlan.suiting(from.party, shape).wideness, watched.ms())
  FloorPlan { ..from, wideness: min(max(goal, from.wideness - reach), from.wideness + reach) }
}
