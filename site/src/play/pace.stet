// How long each phase stays in view, which step the clock takes when its time is up, and how fast
// the tables are moved.
import ../room/floor_plan { Shape }
import ../rules/evening { Phase, Step }

const miss_shows_for = 4s
const match_shows_for = 1800ms

// Guests who swap stand for a moment, to catch the eye, before they set off.
pub const standing_time = 900ms
pub const walking_time = 2s

pub const moving_time = 1500ms

// A longer gap between frames means that the page was hidden or stalled, so it's cut to this.
const longest_frame_ms = 100

// How long a phase lasts, or none if it waits for the player.
pub fn duration(phase: Phase, is_unhurried: Bool) -> Duration? {
  match phase {
    :introduced(turn) if turn.is_match() => match_shows_for
    :introduced(_) if not is_unhurried => miss_shows_for
    :swapping(_) => standing_time + walking_time
    else => none
  }
}

// `watched` is how long the phase has been in view.
pub fn step_due(phase: Phase, watched: Duration, is_unhurried: Bool) -> Step? {
  // The two sit down once they've stood and then walked all the way, whatever the settings.
  claim (result == :sit_down) == (phase is :swapping(_) and watched >= 2900ms)

  // A miss shows for four seconds, or for good if the player is unhurried.
  claim if phase is :introduced(turn) and not turn.is_match() {
    (result == :move_on) == (watched >= 4s and not is_unhurried)
  }

  // The clock never picks a guest.
  claim result is none or result == :move_on or result == :sit_down

  if watched < try duration(phase, is_unhurried) { return none }
  if phase is :swapping(_) { :sit_down } else { :move_on }
}

// Where the tables are is given as the time that it takes to move them there from the tall
// arrangement. This is where they belong in a window of this shape.
pub fn tables_for(shape: Shape) -> Duration {
  claim result == if shape == :wide { 1500ms } else { 0s }

  if shape == :wide { moving_time } else { 0s }
}

// Where the tables are once they've been watched for a little longer.
pub fn move_tables(from: Duration, shape: Shape, watched: Duration) -> Duration {
  require watched >= 0s

  // They come nearer to their places by just the time that was watched, until they're there.
  spec to = tables_for(shape)
  claim result == if from < to { min(from + watched, to) } else { max(from - watched, to) }

  // However the window has changed, they never jump.
  claim from - watched <= result <= from + watched

  min(max(tables_for(shape), from - watched), from + watched)
}

// How much of the gap between two frames counts as having been watched.
pub fn frame_time(gap_ms: F64) -> Duration {
  // However long the page was away, it can't make a walk jump.
  claim 0s <= result <= 100ms

  Duration.from_ms(gap_ms.round().to_int_clamped(0, longest_frame_ms))
}
