// The aunt's review of a whole evening, made from the record of turns.
import ./knowable { Pair, knowable_matches, lists_knowable }
import ./turns { Player, Turn, recall }
import ./verdict { Verdict, is_fair, judge }
import ./party { Guest }

// On one of Winnie's turns, nothing is knowable or tempting, since both are said only of you.
pub data Note { turn: Turn, verdict: Verdict, knowable: List<Pair>, was_tempted: Bool }

pub fn write_notes(turns: [Turn], guest_count: Size) -> List<Note> {
  // Each turn has a note, which owes nothing to what was revealed later.
  claim result.size == turns.size
  claim every at, note in result {
    note.turn == turns[at] and is_sound(note, turns[..at], guest_count)
  }

  List<Note>.filled_by(turns.size, at => Note {
    turn: turns[at],
    verdict: judge(turns[..at], turns[at]),
    knowable: match turns[at].by {
      :you => knowable_matches(turns[..at], turns[at].first, guest_count)
      :winnie => []
    },
    was_tempted: is_tempted(turns[..at], turns[at]),
  })
}

// All of a note follows from its own turn and the earlier ones.
pub spec fn is_sound(note: Note, earlier: [Turn], guest_count: Int) -> Bool {
  is_fair(note.verdict, earlier, note.turn)
    and note.was_tempted == is_tempted(earlier, note.turn)
    and match note.turn.by {
      :you => lists_knowable(note.knowable, earlier, note.turn.first, guest_count)
      :winnie => note.knowable.is_empty()
    }
}

pub data Tally { matches: Int, unlucky: Int, forgotten: Int }

pub fn tally(notes: [Note]) -> Tally {
  // Every turn that's judged is counted once.
  claim result.matches + result.unlucky + result.forgotten
    == notes.count(note => note.verdict != :not_judged)
  claim result.unlucky == notes.count(note => note.verdict == :unlucky)
  claim result.forgotten == notes.count(note => note.verdict.is_forgetting())

  var counts = Tally { matches: 0, unlucky: 0, forgotten: 0 }
  for note in notes {
    match note.verdict {
      :remembered(_) | :first_try => counts.matches += 1
      :unlucky => counts.unlucky += 1
      :forgot_partner(_) | :asked_again(_) => counts.forgotten += 1
      :not_judged => {}
    }
  }

  counts
}

// A near match tempts the player when they pick a second guest whom they've already heard. Coming
// across one at a first look is an accident.
pub fn is_tempted(earlier: [Turn], turn: Turn) -> Bool {
  claim result
    == (turn.by == :you
      and turn.is_near_match()
      and any seen in earlier { seen.involves(turn.second.guest) })

  turn.by == :you
    and turn.is_near_match()
    and recall(earlier, chat => chat.guest == turn.second.guest) is not none
}

// One near match, and the turns on which it tempted the player, in order.
pub data Temptation { key pair: Pair, turns: List<Turn> } where not turns.is_empty()

// The most persistent comes first, and after that the earliest.
pub fn temptations(turns: [Turn]) -> List<Temptation> {
  // A pair is listed once if it ever tempted the player, with just the turns on which it did.
  claim result.all_distinct(it => it.pair)
  claim every it in result { it.turns == tempted_by(it.pair, turns) }
  claim every at, turn in turns {
    if is_tempted(turns[..at], turn) {
      any it in result { it.pair == pair_of(turn) }
    }
  }

  claim every at in 1..result.size { result[at - 1].turns.size >= result[at].turns.size }

  var by_pair = Map<Pair, List<Turn>>()
  for at, turn in turns {
    invariant every pair: Pair {
      by_pair.has(pair) == not tempted_by(pair, turns[..at]).is_empty()
    }

    invariant every pair, tries in by_pair { tries == tempted_by(pair, turns[..at]) }
    invariant every done in 0..at {
      if is_tempted(turns[..done], turns[done]) { by_pair.has(pair_of(turns[done])) }
    }

    if is_tempted(turns[..at], turn) { by_pair.get_or_insert(pair_of(turn), []).push(turn) }
  }

  by_pair.map((pair, tries) => Temptation { pair, turns: tries }).sorted_by(it => -it.turns.size)
}

spec fn tempted_by(pair: Pair, turns: [Turn]) -> [Turn] {
  last = turns.last() else return []
  earlier = turns[..turns.size - 1]
  tempted_by(pair, earlier)
    + if pair_of(last) == pair and is_tempted(earlier, last) { [last] } else { [] }
}

// How one couple came together. `knowable_from` is none if they weren't knowable on any turn of
// yours, which for a couple of your own means pure luck.
pub data Courtship { key pair: Pair, by: Player, matched_on: Int, knowable_from: Int? }

pub fn courtships(notes: [Note]) -> List<Courtship> {
  // There's one for each match, in order, and its wait starts at the first note that names the
  // pair.
  spec matches = notes.filter(note => note.turn.is_match())
  claim result.size == matches.size
  claim every at, courtship in result {
    courtship.pair == pair_of(matches[at].turn)
      and courtship.by == matches[at].turn.by
      and courtship.matched_on == matches[at].turn.first.turn
      and is_first_knowable(courtship.knowable_from, courtship.pair, notes)
  }

  notes.filter(note => note.turn.is_match()).map(made => {
    pair = pair_of(made.turn)
    knowable: read Note? = notes.first_where(note => note.knowable.has(pair))
    Courtship {
      pair,
      by: made.turn.by,
      matched_on: made.turn.first.turn,
      knowable_from: knowable?.turn.first.turn,
    }
  })
}

spec fn is_first_knowable(turn: Int?, pair: Pair, notes: [Note]) -> Bool {
  if turn is none {
    return every note in notes { not note.knowable.has(pair) }
  }

  any at, note in notes {
    note.turn.first.turn == turn
      and note.knowable.has(pair)
      and every before in notes[..at] { not before.knowable.has(pair) }
  }
}

// How many of Winnie's couples were knowable on a turn of yours.
pub fn let_slip(notes: [Note]) -> Int {
  claim result == notes.count(
    made => made.turn.by == :winnie
      and made.turn.is_match()
      and any note in notes { note.knowable.has(pair_of(made.turn)) }
  )

  courtships(notes).count(it => it.by == :winnie and it.knowable_from is not none)
}

pub fn pair_of(turn: Turn) -> Pair {
  claim result.one <= result.other
  claim every guest: Guest { result.has(guest) == turn.involves(guest) }

  Pair.of(turn.first.guest, turn.second.guest)
}
