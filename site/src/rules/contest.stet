// Whose turn it is in a contest with Cousin Winnie, and who is ahead.
import ./turns { Player, Turn }

// You go first. A match earns another turn, and a miss passes it.
pub fn player_after(turns: [Turn], has_rival: Bool) -> Player {
  claim if not has_rival or turns.is_empty() { result == :you }
  claim if has_rival and turns.last() is some(last) { (result == last.by) == last.is_match() }

  if not has_rival { return :you }
  last = turns.last() else return :you
  if last.is_match() { return last.by }
  if last.by == :you { :winnie } else { :you }
}

pub data Couples { yours: Int, winnies: Int }

pub fn Couples.total(self) -> Int { @yours + @winnies }

pub fn count_couples(turns: [Turn]) -> Couples {
  // Each couple counts once, for the one who introduced them.
  claim result.yours == turns.count(turn => turn.is_match() and turn.by == :you)
  claim result.winnies == turns.count(turn => turn.is_match() and turn.by == :winnie)
  claim result.total() == turns.count(turn => turn.is_match())

  var couples = Couples { yours: 0, winnies: 0 }
  for turn in turns {
    if not turn.is_match() { continue }
    if turn.by == :you { couples.yours += 1 } else { couples.winnies += 1 }
  }

  couples
}

pub type Outcome = won | drew | lost

pub fn Couples.outcome(self) -> Outcome {
  claim (result == :won) == (@yours > @winnies) and (result == :lost) == (@winnies > @yours)

  if @yours == @winnies { :drew } else if @yours > @winnies { :won } else { :lost }
}
