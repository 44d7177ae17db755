import ./helpers { sample_cards, sample_chat, sample_turns }

fn knowable_after(picks: [(Guest, Guest)], first: Guest) -> List<(Guest, Guest)> {
  pairs = knowable_matches(sample_turns(picks), sample_chat(first, picks.size + 1), 8)
  pairs.map(pair => (pair.one, pair.other)).sorted()
}

test "nothing is knowable until both of a couple have been heard" {
  expect knowable_after([], 0) == []
  expect knowable_after([(0, 2)], 4) == []
  expect knowable_after([(0, 2)], 1) == [(0, 1)]
}

test "a match stays knowable while the player looks elsewhere, until it's made" {
  expect knowable_after([(0, 2), (4, 1)], 6) == [(0, 1)]
  expect knowable_after([(0, 2), (4, 1), (0, 1)], 6) == []
}

test "the last stranger can be placed without a chat" {
  expect knowable_after([(0, 1), (2, 3), (4, 6)], 5) == [(4, 5), (6, 7)]
  expect knowable_after([(0, 1), (2, 3), (4, 5)], 7) == [(6, 7)]
}

test "nobody is placed by elimination while four guests are unaccounted for" {
  expect knowable_after([(0, 1), (2, 3)], 4) == []
  expect knowable_after([(0, 1), (2, 4)], 3) == [(2, 3)]
}

// The slow model lists every way to pair the singles off that agrees with what has been heard.
fn pairings(singles: [Guest], heard: [Guest]) -> List<List<(Guest, Guest)>> {
  one = singles.first() else return [[]]
  var found = List<List<(Guest, Guest)>>()
  for other in singles[1..] {
    if not could_be_partners(one, other, heard) { continue }
    for rest in pairings(singles[1..].filter(guest => guest != other), heard) {
      found.push([(one, other)] + rest)
    }
  }

  found
}

// A stranger could belong with anyone, apart from a guest who has been heard to fit someone else.
fn could_be_partners(a: Guest, b: Guest, heard: [Guest]) -> Bool {
  if heard.has(a) and heard.has(b) { return sample_cards[a].answers(sample_cards[b]) }
  [a, b].all(guest => not (heard.has(guest) and heard.has(guest ^ 1)))
}

type SampleGuest = Size where it < 8

test "a match is knowable just when every possible pairing has it" (
  tries: [(SampleGuest, SampleGuest)],
  first: SampleGuest,
) {
  var picks = List<(Guest, Guest)>(), heard: List<Guest> = [first]
  var singles: List<Guest> = [0, 1, 2, 3, 4, 5, 6, 7]
  for (a, b) in tries {
    is_match = a ^ 1 == b
    if a == b or not singles.has(a) or not singles.has(b) { continue }
    if is_match and (a == first or b == first) { continue }
    picks.push((a, b))
    heard.extend([a, b])
    if is_match { singles.retain(guest => guest != a and guest != b) }

    possible = pairings(singles, heard)
    certain = possible[0].filter(pair => possible.all(pairing => pairing.has(pair)))
    expect knowable_after(picks, first) == certain
  }
}
