// Turns of phrase that several screens share.
import ./rules/contest { Couples, Outcome }

pub fn how_often(times: Int) -> Text {
  match times {
    1 => "once"
    2 => "twice"
    else => "{times} times"
  }
}

// What follows "forgot".
pub fn lapses(times: Int) -> Text {
  if times == 0 { "nothing" } else { how_often(times) }
}

pub table announce(outcome: Outcome) -> Str {
  :won  => "You win"
  :drew => "It's a draw"
  :lost => "You lose"
}

pub fn final_score(couples: Couples) -> Text {
  "{announce(couples.outcome())}, {couples.yours} to {couples.winnies}."
}
