// The aunt's review of a whole evening, made from the record of turns.
import ./knowable { Pair, knowable_matches, lists_knowable }
import ./turns { Turn }
import ./verdict { Verdict, is_fair, judge, recall }

pub data Note { turn: Turn, verdict: Verdict, knowable: List<Pair>, was_tempted: Bool }

pub fn write_notes(turns: [Turn], guest_count: Size) -> List<Note> {
  // Each turn has a note, which owes nothing to what was revealed later.
  claim result.size == turns.size
  claim every at, note in result {
    note.turn == turns[at] and is_sound(note, turns[..at], guest_count)
  }

  List<Note>.filled_by(turns.size, at => Note {
    turn: turns[at],
    verdict: judge(turns[..at], turns[at]),
    knowable: knowable_matches(turns[..at], turns[at].first, guest_count),
    was_tempted: is_tempted(turns[..at], turns[at]),
  })
}

// All of a note follows from its own turn and the earlier ones.
pub spec fn is_sound(note: Note, earlier: [Turn], guest_count: Int) -> Bool {
  is_fair(note.verdict, earlier, note.turn)
    and lists_knowable(note.knowable, earlier, note.turn.first, guest_count)
    and note.was_tempted == is_tempted(earlier, note.turn)
}

pub data Tally { matches: Int, unlucky: Int, forgotten: Int }

pub fn tally(notes: [Note]) -> Tally {
  // Every turn is counted once.
  claim result.matches + result.unlucky + result.forgotten == notes.size
  claim result.unlucky == notes.count(note => note.verdict == :unlucky)
  claim result.forgotten == notes.count(note => note.verdict.is_forgetting())

  var counts = Tally { matches: 0, unlucky: 0, forgotten: 0 }
  for note in notes {
    match note.verdict {
      :remembered(_) | :first_try => counts.matches += 1
      :unlucky => counts.unlucky += 1
      :forgot_partner(_) | :asked_again(_) => counts.forgotten += 1
    }
  }

  counts
}

// A near match tempts the player when they pick a second guest whom they've already heard. Coming
// across one at a first look is an accident.
pub fn is_tempted(earlier: [Turn], turn: Turn) -> Bool {
  claim result
    == (turn.is_near_match() and any seen in earlier { seen.involves(turn.second.guest) })

  turn.is_near_match() and recall(earlier, chat => chat.guest == turn.second.guest) is not none
}

// One near match, and the turns on which it tempted the player, in order.
pub data Temptation { key pair: Pair, turns: List<Turn> } where not turns.is_empty()

// The most persistent comes first, and after that the earliest.
pub fn temptations(turns: [Turn]) -> List<Temptation> {
  var by_pair = Map<Pair, List<Turn>>()
  for at, turn in turns {
    if is_tempted(turns[..at], turn) { by_pair.get_or_insert(pair_of(turn), []).push(turn) }
  }

  by_pair.map((pair, tries) => Temptation { pair, turns: tries }).sorted_by(it => -it.turns.size)
}

// How one couple came together. `knowable_from` is none if they were found by pure luck.
pub data Courtship { key pair: Pair, matched_on: Int, knowable_from: Int? }

pub fn courtships(notes: [Note]) -> List<Courtship> {
  notes.filter(note => note.turn.is_match()).map(made => {
    pair = pair_of(made.turn)
    knowable: read Note? = notes.first_where(note => note.knowable.has(pair))
    Courtship { pair, matched_on: made.turn.first.turn, knowable_from: knowable?.turn.first.turn }
  })
}

pub fn pair_of(turn: Turn) -> Pair { Pair.of(turn.first.guest, turn.second.guest) }
