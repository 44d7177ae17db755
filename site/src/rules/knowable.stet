// Which matches could be known at the moment when the player picks a turn's second guest. By then
// they've seen the earlier turns and this turn's first chat, and that's all that is used here.
import ./cards { Card }
import ./party { Guest }
import ./turns { Chat, Turn, is_paired }
import ./verdict { recall }

// The lower number comes first, so that a pair has only one spelling.
pub data Pair { one: Guest, other: Guest }

pub fn Pair.of(a: Guest, b: Guest) -> Pair { Pair { one: min(a, b), other: max(a, b) } }

pub fn Pair.has(self, guest: Guest) -> Bool { @one == guest or @other == guest }

pub fn knowable_matches(earlier: [Turn], first: Chat, guest_count: Size) -> List<Pair> {
  var pairs = heard_matches(known_cards(earlier, first, guest_count))

  // Everyone has a partner, so if just two guests are unaccounted for, they're a match as well.
  leftovers = List<Guest>
    .filled_by(guest_count, guest => guest)
    .filter(guest => not is_paired(earlier, guest) and not pairs.any(pair => pair.has(guest)))

  if leftovers is [one, other] { pairs.push(Pair { one, other }) }
  pairs
}

// Each guest's card, or none for one who is a stranger or is already dancing.
pub fn known_cards(earlier: [Turn], first: Chat, guest_count: Size) -> List<Card?> {
  claim result.size == guest_count
  claim every guest, known in result {
    match known {
      some(card) => not is_paired(earlier, guest) and was_shown(earlier, first, guest, card)
      none => is_paired(earlier, guest)
        or (guest != first.guest and every turn in earlier { not turn.involves(guest) })
    }
  }

  List<Card?>.filled_by(guest_count, guest => known_card(earlier, first, guest))
}

fn known_card(earlier: [Turn], first: Chat, guest: Guest) -> Card? {
  if is_paired(earlier, guest) { return none }
  if guest == first.guest { return first.card }
  recall(earlier, chat => chat.guest == guest)?.card
}

spec fn was_shown(earlier: [Turn], first: Chat, guest: Guest, card: Card) -> Bool {
  (first.guest == guest and first.card == card) or any turn in earlier {
    (turn.first.guest == guest and turn.first.card == card)
      or (turn.second.guest == guest and turn.second.card == card)
  }
}

// Lists every two guests whose cards are both known and answer each other, and no others.
fn heard_matches(cards: [Card?]) -> List<Pair> {
  claim every pair in result {
    pair.one < pair.other < cards.size and fit(cards[pair.one], cards[pair.other])
  }

  claim every other in 0..cards.size {
    every one in 0..other {
      if fit(cards[one], cards[other]) { result.has(Pair { one, other }) }
    }
  }

  var pairs = List<Pair>()
  for other in 0..cards.size {
    for one in 0..other {
      if cards[one] is some(a) and cards[other] is some(b) and a.answers(b) {
        pairs.push(Pair { one, other })
      }
    }
  }

  pairs
}

spec fn fit(one: Card?, other: Card?) -> Bool {
  one is some(a) and other is some(b) and a.offer == b.wish and a.wish == b.offer
}
