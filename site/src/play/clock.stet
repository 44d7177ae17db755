// How much time the clock counts, and which step it takes when a phase's time is up or is skipped.
import ../rules/evening { Evening, Step }
import ./pace { duration }
import ./skipping { is_left_out }

// A longer gap between frames means that the page was hidden or stalled, so it's cut to this.
const longest_frame_ms = 100

// How much of the gap between two frames counts as having been watched.
pub fn frame_time(gap_ms: F64) -> Duration {
  // However long the page was away, it can't make a walk jump.
  claim 0s <= result <= 100ms

  Duration.from_ms(gap_ms.round().to_int_clamped(0, longest_frame_ms))
}

// `watched` is how long the phase has been in view.
pub fn step_due(
  evening: Evening,
  watched: Duration,
  is_unhurried: Bool,
  is_skipping: Bool,
) -> Step? {
  spec phase = evening.phase

  // The evening never refuses the clock's step, so a skip can't get stuck on one.
  claim if result is some(step) { evening.allows(step) }

  // The two sit down once they've stood and then walked all the way, whatever the settings.
  claim (result == :sit_down) == (phase is :swapping(_) and watched >= 2900ms)

  // A miss shows for four seconds, or for good if the player is unhurried.
  claim if phase is :introduced(turn) and not turn.is_match() {
    (result == :move_on) == (watched >= 4s and not is_unhurried)
  }

  // A match shows for a little under two seconds, unless it's Winnie's and you're skipping.
  claim if phase is :introduced(turn) and turn.is_match() {
    (result == :move_on) == (watched >= 1800ms or (is_skipping and turn.by == :winnie))
  }

  // The clock never picks a guest for you. It makes Winnie's first pick after a second, and her
  // second after two, or both at once if you're skipping.
  claim if result is some(:chat(guest)) {
    evening.picker() == :winnie and evening.winnies_pick() == guest
  }

  claim if evening.picker() == :winnie and phase is :mingling | :chatting(_) {
    (result is some(:chat(_)))
      == (is_skipping or watched >= if phase == :mingling { 1s } else { 2s })
  }

  wait = try duration(evening, is_unhurried)
  if watched < wait and not is_left_out(evening, is_skipping) { return none }
  match evening.phase {
    :introduced(_) => :move_on
    :swapping(_) => :sit_down
    else => :chat(try evening.winnies_pick())
  }
}

pub proof fn skipping_does_no_harm(evening: Evening, watched: Duration, is_unhurried: Bool) {
  spec phase = evening.phase
  spec skipped = step_due(evening, watched, is_unhurried, true)

  // A skip changes when the clock takes a step, and never which.
  claim skipped is none or skipped == step_due(evening, 1m, is_unhurried, false)

  // It takes nothing from a turn of yours, from a miss or from a walk, and all of those are saved.
  claim if evening.picker() == :you
      or phase is :swapping(_) | :over
      or (phase is :introduced(turn) and not turn.is_match()) {
    skipped == step_due(evening, watched, is_unhurried, false) and not is_left_out(evening, true)
  }

  // It never stops at a phase that it leaves unsaved.
  claim if is_left_out(evening, true) { skipped is not none }
}
