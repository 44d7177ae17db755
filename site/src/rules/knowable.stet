// Which matches could be known at the moment when the player picks a turn's second guest. By then
// they've seen the earlier turns and this turn's first chat, and that's all that is used here.
import ./cards { Card }
import ./party { Guest }
import ./turns { Chat, Turn, is_paired, recall }

part proofs/knowable

// The lower number comes first, so that a pair has only one spelling.
pub data Pair { one: Guest, other: Guest }

pub fn Pair.of(a: Guest, b: Guest) -> Pair {
  claim result.one <= result.other and result.has(a) and result.has(b)
  claim result.one + result.other == a + b

  Pair { one: min(a, b), other: max(a, b) }
}

pub fn Pair.has(self, guest: Guest) -> Bool {
  claim result == [@one, @other].has(guest)

  @one == guest or @other == guest
}

pub fn knowable_matches(earlier: [Turn], first: Chat, guest_count: Size) -> List<Pair> {
  claim lists_knowable(result, earlier, first, guest_count)

  var pairs = heard_matches(known_cards(earlier, first, guest_count))

  // Everyone has a partner, so if just two guests are unaccounted for, they're a match as well.
  leftovers = List<Guest>
    .filled_by(guest_count, guest => guest)
    .filter(guest => not is_paired(earlier, guest) and not pairs.any(pair => pair.has(guest)))

  // The leftovers are the guests who are unaccounted for, in order, so they spell the last pair.
  prove every one in 0..guest_count {
    every other in 0..guest_count {
      were_heard_to_fit(one, other, earlier, first)
        == pairs.has(Pair { one: min(one, other), other: max(one, other) })
    }
  }

  prove every guest: Guest {
    leftovers.has(guest)
      == (guest < guest_count and is_unaccounted_for(guest, earlier, first, guest_count))
  }

  prove every later in 0..leftovers.size {
    every at in 0..later { leftovers[at] < leftovers[later] }
  }

  prove every pair: Pair {
    if pair.one < pair.other < guest_count and are_last_two(pair, earlier, first, guest_count) {
      leftovers == [pair.one, pair.other]
    }
  } by {
    is_just(leftovers, pair)
  }

  if leftovers is [one, other] { pairs.push(Pair { one, other }) }
  pairs
}

// Whether `pairs` has each match that was knowable, once, and nothing else.
pub spec fn lists_knowable(pairs: [Pair], earlier: [Turn], first: Chat, guest_count: Int) -> Bool {
  pairs.all_distinct(pair => pair) and every pair: Pair {
    pairs.has(pair) == is_knowable(pair, earlier, first, guest_count)
  }
}

// Either both had been heard, or they were the only two who were unaccounted for.
pub spec fn is_knowable(pair: Pair, earlier: [Turn], first: Chat, guest_count: Int) -> Bool {
  pair.one < pair.other < guest_count
    and (were_heard_to_fit(pair.one, pair.other, earlier, first)
      or are_last_two(pair, earlier, first, guest_count))
}

spec fn are_last_two(pair: Pair, earlier: [Turn], first: Chat, guest_count: Int) -> Bool {
  every guest in 0..guest_count {
    is_unaccounted_for(guest, earlier, first, guest_count) == pair.has(guest)
  }
}

spec fn were_heard_to_fit(one: Guest, other: Guest, earlier: [Turn], first: Chat) -> Bool {
  one != other and fit(known_card(earlier, first, one), known_card(earlier, first, other))
}

spec fn is_unaccounted_for(guest: Guest, earlier: [Turn], first: Chat, guest_count: Int) -> Bool {
  not is_paired(earlier, guest)
    and every other in 0..guest_count { not were_heard_to_fit(guest, other, earlier, first) }
}

// Each guest's card, or none for one who is a stranger or is already dancing.
pub fn known_cards(earlier: [Turn], first: Chat, guest_count: Size) -> List<Card?> {
  claim result.size == guest_count
  claim every guest, known in result { known == known_card(earlier, first, guest) }
  claim every guest, known in result {
    match known {
      some(card) => not is_paired(earlier, guest) and was_shown(earlier, first, guest, card)
      none => is_paired(earlier, guest)
        or (guest != first.guest and every turn in earlier { not turn.involves(guest) })
    }
  }

  List<Card?>.filled_by(guest_count, guest => known_card(earlier, first, guest))
}

fn known_card(earlier: [Turn], first: Chat, guest: Guest) -> Card? {
  if is_paired(earlier, guest) { return none }
  if guest == first.guest { return first.card }
  recall(earlier, chat => chat.guest == guest)?.card
}

spec fn was_shown(earlier: [Turn], first: Chat, guest: Guest, card: Card) -> Bool {
  (first.guest == guest and first.card == card) or any turn in earlier {
    (turn.first.guest == guest and turn.first.card == card)
      or (turn.second.guest == guest and turn.second.card == card)
  }
}

// Lists every two guests whose cards are both known and answer each other, and no others.
fn heard_matches(cards: [Card?]) -> List<Pair> {
  claim result.all_distinct(pair => pair)
  claim every pair: Pair { result.has(pair) == fits_in(cards, pair) }

  var pairs = List<Pair>()
  for other in 0..cards.size {
    for one in 0..other {
      invariant every pair: Pair {
        pairs.has(pair)
          == (fits_in(cards, pair)
            and (pair.other < other or (pair.other == other and pair.one < one)))
      }

      if cards[one] is some(a) and cards[other] is some(b) and a.answers(b) {
        pairs.push(Pair { one, other })
      }
    }
  }

  pairs
}

spec fn fits_in(cards: [Card?], pair: Pair) -> Bool {
  pair.one < pair.other < cards.size and fit(cards[pair.one], cards[pair.other])
}

spec fn fit(one: Card?, other: Card?) -> Bool {
  one is some(a) and other is some(b) and a.offer == b.wish and a.wish == b.offer
}
