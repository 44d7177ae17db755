// How long each phase stays in view, which step the clock takes when its time is up, and what a
// skip leaves out.
import ../rules/evening { Evening, Step }
import ../rules/turns { Player, Turn }

const miss_shows_for = 4s
const match_shows_for = 1800ms

const winnies_first_pick_takes = 1s
const winnies_second_pick_takes = 2s

// A miss of Winnie's can't be cut shorter than this, since she has seen its pictures too.
const winnies_miss_holds_for = 2s

// Guests who swap stand for a moment, to catch the eye, before they set off.
pub const standing_time = 900ms
pub const walking_time = 2s

// A longer gap between frames means that the page was hidden or stalled, so it's cut to this.
const longest_frame_ms = 100

// How long the present phase lasts, or none if it waits for you.
pub fn duration(evening: Evening, is_unhurried: Bool) -> Duration? {
  match evening.phase {
    :mingling if evening.picker() == :winnie => winnies_first_pick_takes
    :chatting(_) if evening.picker() == :winnie => winnies_second_pick_takes
    :introduced(turn) if turn.is_match() => match_shows_for
    :introduced(_) if not is_unhurried => miss_shows_for
    :swapping(_) => standing_time + walking_time
    else => none
  }
}

// `watched` is how long the phase has been in view.
pub fn step_due(
  evening: Evening,
  watched: Duration,
  is_unhurried: Bool,
  is_skipping: Bool,
) -> Step? {
  spec phase = evening.phase

  // The evening never refuses the clock's step, so a skip can't get stuck on one.
  claim if result is some(step) { evening.allows(step) }

  // The two sit down once they've stood and then walked all the way, whatever the settings.
  claim (result == :sit_down) == (phase is :swapping(_) and watched >= 2900ms)

  // A miss shows for four seconds, or for good if the player is unhurried.
  claim if phase is :introduced(turn) and not turn.is_match() {
    (result == :move_on) == (watched >= 4s and not is_unhurried)
  }

  // A match shows for a little under two seconds, unless it's Winnie's and you're skipping.
  claim if phase is :introduced(turn) and turn.is_match() {
    (result == :move_on) == (watched >= 1800ms or (is_skipping and turn.by == :winnie))
  }

  // The clock never picks a guest for you. It makes Winnie's first pick after a second, and her
  // second after two, or both at once if you're skipping.
  claim if result is some(:chat(guest)) {
    evening.picker() == :winnie and evening.winnies_pick() == guest
  }

  claim if evening.picker() == :winnie and phase is :mingling | :chatting(_) {
    (result is some(:chat(_)))
      == (is_skipping or watched >= if phase == :mingling { 1s } else { 2s })
  }

  wait = try duration(evening, is_unhurried)
  if watched < wait and not is_left_out(evening, is_skipping) { return none }
  match evening.phase {
    :introduced(_) => :move_on
    :swapping(_) => :sit_down
    else => :chat(try evening.winnies_pick())
  }
}

// Whether "Skip to my turn" is on offer.
pub fn can_skip(evening: Evening) -> Bool {
  // It is while the garden says "Winnie's turn", except during a miss of hers.
  spec is_her_miss =
    evening.phase is :introduced(turn) and turn.by == :winnie and not turn.is_match()
  claim every watched: Duration {
    result
      == (evening.phase != :over and whose_turn(evening, watched) == :winnie and not is_her_miss)
  }

  match evening.phase {
    :over => false
    :introduced(turn) => turn.by == :winnie and turn.is_match()
    else => evening.picker() == :winnie
  }
}

// Whether a press that came after these turns still holds. It goes by the record, so that it ends
// with her miss even if that was played in another tab.
pub fn does_skip_last(evening: Evening, pressed_after: [Turn]) -> Bool {
  // A press lasts until she misses or everyone is dancing, and never into a later turn of hers.
  claim if evening.turns.starts_with(pressed_after) {
    result
      == (can_skip(evening)
        and every at in pressed_after.size..evening.turns.size { evening.turns[at].is_match() })
  } else {
    not result
  }

  evening.turns.starts_with(pressed_after)
    and evening.turns[pressed_after.size..].all(turn => turn.is_match())
    and can_skip(evening)
}

// Whether the present phase goes by unseen. A walk never does.
pub fn is_left_out(evening: Evening, is_skipping: Bool) -> Bool {
  is_skipping and can_skip(evening) and evening.phase is not :swapping(_)
}

pub proof fn skipping_does_no_harm(evening: Evening, watched: Duration, is_unhurried: Bool) {
  spec phase = evening.phase
  spec skipped = step_due(evening, watched, is_unhurried, true)

  // A skip changes when the clock takes a step, and never which.
  claim skipped is none or skipped == step_due(evening, 1m, is_unhurried, false)

  // It takes nothing from a turn of yours, from a miss or from a walk, and all of those are saved.
  claim if evening.picker() == :you
      or phase is :swapping(_) | :over
      or (phase is :introduced(turn) and not turn.is_match()) {
    skipped == step_due(evening, watched, is_unhurried, false) and not is_left_out(evening, true)
  }

  // It never stops at a phase that it leaves unsaved.
  claim if is_left_out(evening, true) { skipped is not none }
}

// Whose turn the garden says that it is. Your picks are ignored while it's Winnie's.
pub fn whose_turn(evening: Evening, watched: Duration) -> Player {
  claim if not evening.has_rival { result == :you }

  // Her turn lasts until a miss of hers has shown for two seconds, and yours until its pictures go.
  claim if evening.phase is :introduced(turn) {
    (result == :winnie) == (turn.by == :winnie and (turn.is_match() or watched < 2s))
  } else {
    result == evening.picker()
  }

  :introduced(turn) = evening.phase else return evening.picker()
  if turn.by == :winnie and watched >= winnies_miss_holds_for { evening.picker() } else { turn.by }
}

// How much of the gap between two frames counts as having been watched.
pub fn frame_time(gap_ms: F64) -> Duration {
  // However long the page was away, it can't make a walk jump.
  claim 0s <= result <= 100ms

  Duration.from_ms(gap_ms.round().to_int_clamped(0, longest_frame_ms))
}
