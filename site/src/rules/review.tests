import ./helpers { contest_played_out, muddled_picks, played_out, sample_turns }
import ./party { Party }

fn muddled_notes() -> List<Note> { write_notes(sample_turns(muddled_picks), 8) }

test "the tally separates bad luck from forgetting" {
  expect tally(muddled_notes()) == Tally { matches: 4, unlucky: 1, forgotten: 4 }
  expect tally([]) == Tally { matches: 0, unlucky: 0, forgotten: 0 }
}

test "each note has the matches that were knowable then, and none that came later" {
  expect muddled_notes().map(note => note.knowable.size) == [0, 1, 2, 2, 2, 2, 1, 2, 1]
}

test "a near match counts as a temptation only after the first look, in either order" {
  found = temptations(sample_turns(muddled_picks))
  expect found.map(it => it.pair) == [Pair.of(0, 2), Pair.of(1, 3)]
  expect found.map(it => it.turns.map(turn => turn.first.turn)) == [[4, 5], [3]]
}

test "of two near matches that tempted as often, the one that did so first is listed first" {
  found = temptations(sample_turns([(0, 2), (1, 3), (1, 3), (0, 2)]))
  expect found.map(it => it.pair) == [Pair.of(1, 3), Pair.of(0, 2)]
}

test "a repeated miss that isn't near is no temptation" {
  expect temptations(sample_turns([(0, 4), (0, 4), (4, 0)])) == []
}

test "a courtship runs from when the match became knowable until it was made" {
  expect courtships(muddled_notes()) == [
    Courtship { pair: Pair.of(0, 1), by: :you, matched_on: 6, knowable_from: 2 },
    Courtship { pair: Pair.of(4, 5), by: :you, matched_on: 7, knowable_from: none },
    Courtship { pair: Pair.of(2, 3), by: :you, matched_on: 8, knowable_from: 3 },
    Courtship { pair: Pair.of(6, 7), by: :you, matched_on: 9, knowable_from: 8 },
  ]
}

test "in any evening, each couple has one lane, and its wait is unbroken" (
  party: Party,
  seed: Int,
  picks: [u8],
) {
  notes = write_notes(played_out(party, seed, picks).turns, party.guest_count())
  found = courtships(notes)
  for guest in 0..party.guest_count() { expect found.count(it => it.pair.has(guest)) == 1 }
  for courtship in found {
    from = courtship.knowable_from else courtship.matched_on + 1
    for at, note in notes {
      expect note.knowable.has(courtship.pair) == (from <= at + 1 <= courtship.matched_on)
    }

    // The chart says "found by luck" of a couple with no wait.
    verdict = notes[courtship.matched_on - 1].verdict
    expect courtship.knowable_from is not none or verdict == :first_try
  }
}

// Turns 2, 4, 5, 8 and 9 are Winnie's. On turn 5 she goes back to a near match.
const contested_picks: List<(Guest, Guest)> = [
  (0, 2), (4, 1), (0, 6), (0, 1), (4, 2), (7, 6), (2, 4), (2, 3), (4, 5),
]

test "only your turns are judged, and Winnie's chats count as heard" {
  turns = sample_turns(contested_picks, has_rival: true)
  notes = write_notes(turns, 8)
  expect tally(notes) == Tally { matches: 1, unlucky: 1, forgotten: 2 }
  expect notes.map(note => note.knowable.size) == [0, 0, 1, 0, 0, 1, 0, 0, 0]

  // Only Winnie had picked guest 4 before turn 7.
  expect temptations(turns).map(it => it.pair) == [Pair.of(2, 4)]
  expect let_slip(notes) == 1
  expect courtships(notes).map(it => (it.by, it.knowable_from))
    == [(:winnie, 3), (:you, 6), (:winnie, none), (:winnie, none)]
}

test "a couple that became knowable only during Winnie's turns wasn't let slip" {
  notes = write_notes(sample_turns([(0, 2), (1, 0), (3, 2), (4, 5), (6, 7)], has_rival: true), 8)
  expect let_slip(notes) == 0 and courtships(notes).all(it => it.knowable_from is none)
}

test "in any contest, your turns are judged as they'd be if you had taken hers too" (
  party: Party,
  seed: Int,
  picks: [u8],
) {
  turns = contest_played_out(party, seed, picks).turns
  notes = write_notes(turns, party.guest_count())
  alone = write_notes(turns.map(turn => Turn { ..turn, by: :you }), party.guest_count())
  var slipped = 0
  for at, turn in turns {
    if turn.by == :you {
      expect notes[at] == alone[at]
      continue
    }

    expect notes[at] == Note { turn, verdict: :not_judged, knowable: [], was_tempted: false }
    was_knowable =
      notes[..at].any(note => note.turn.by == :you and note.knowable.has(pair_of(turn)))
    if turn.is_match() and was_knowable { slipped += 1 }
  }

  expect let_slip(notes) == slipped
}
