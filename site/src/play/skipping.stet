// When "Skip to my turn" is on offer, how long a press lasts, and what it leaves out.
import ../rules/evening { Evening }
import ../rules/turns { Turn }
import ./pace { whose_turn }

// Whether "Skip to my turn" is on offer.
pub fn can_skip(evening: Evening) -> Bool {
  // It is while the garden says "Winnie's turn", except during a miss of hers.
  spec is_her_miss =
    evening.phase is :introduced(turn) and turn.by == :winnie and not turn.is_match()
  claim every watched: Duration {
    result
      == (evening.phase != :over and whose_turn(evening, watched) == :winnie and not is_her_miss)
  }

  match evening.phase {
    :over => false
    :introduced(turn) => turn.by == :winnie and turn.is_match()
    else => evening.picker() == :winnie
  }
}

// Whether a press that came after these turns still holds. It goes by the record, so that it ends
// with her miss even if that was played in another tab.
pub fn does_skip_last(evening: Evening, pressed_after: [Turn]) -> Bool {
  // A press lasts until she misses or everyone is dancing, and never into a later turn of hers.
  claim if evening.turns.starts_with(pressed_after) {
    result
      == (can_skip(evening)
        and every at in pressed_after.size..evening.turns.size { evening.turns[at].is_match() })
  } else {
    not result
  }

  evening.turns.starts_with(pressed_after)
    and evening.turns[pressed_after.size..].all(turn => turn.is_match())
    and can_skip(evening)
}

// Whether the present phase goes by unseen. A walk never does.
pub fn is_left_out(evening: Evening, is_skipping: Bool) -> Bool {
  is_skipping and can_skip(evening) and evening.phase is not :swapping(_)
}
