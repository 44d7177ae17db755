// How long each phase stays in view, and whose turn it is meanwhile.
import ../rules/evening { Evening }
import ../rules/turns { Player }

const miss_shows_for = 4s
const match_shows_for = 1800ms

const winnies_first_pick_takes = 1s
const winnies_second_pick_takes = 2s

// A miss of Winnie's can't be cut shorter than this, since she has seen its pictures too.
const winnies_miss_holds_for = 2s

// Guests who swap stand for a moment, to catch the eye, before they set off.
pub const standing_time = 900ms
pub const walking_time = 2s

// How long the present phase lasts, or none if it waits for you.
pub fn duration(evening: Evening, is_unhurried: Bool) -> Duration? {
  match evening.phase {
    :mingling if evening.picker() == :winnie => winnies_first_pick_takes
    :chatting(_) if evening.picker() == :winnie => winnies_second_pick_takes
    :introduced(turn) if turn.is_match() => match_shows_for
    :introduced(_) if not is_unhurried => miss_shows_for
    :swapping(_) => standing_time + walking_time
    else => none
  }
}

// Whose turn the garden says that it is. Your picks are ignored while it's Winnie's.
pub fn whose_turn(evening: Evening, watched: Duration) -> Player {
  claim if not evening.occasion.has_rival { result == :you }

  // Her turn lasts until a miss of hers has shown for two seconds, and yours until its pictures go.
  claim if evening.phase is :introduced(turn) {
    (result == :winnie) == (turn.by == :winnie and (turn.is_match() or watched < 2s))
  } else {
    result == evening.picker()
  }

  :introduced(turn) = evening.phase else return evening.picker()
  if turn.by == :winnie and watched >= winnies_miss_holds_for { evening.picker() } else { turn.by }
}
