// How many turns the aunt would have needed with the player's luck, which means meeting the guests
// in the order that the player first did.
import ./cards { Card }
import ./turns { Turn }

// No finished evening takes fewer. She misses only with a stranger whose partner is neither known
// nor the next to be met, so the player's first turn with that stranger was a miss too. Such
// strangers are at least two apart in the order, so no two of them share that turn.
pub fn par(turns: [Turn]) -> Int {
  cards = cards_in_order_met(turns)
  var misses = 0, next = 0
  while next < cards.size {
    // She starts with a stranger. If she has met their partner she goes straight there, and
    // otherwise she tries the next stranger.
    card = cards[next]
    if cards[..next].any(known => known.answers(card)) {
      next += 1
    } else {
      if cards.get(next + 1) is some(second) and not second.answers(card) { misses += 1 }
      next += 2
    }
  }

  cards.size / 2 + misses
}

fn cards_in_order_met(turns: [Turn]) -> List<Card> {
  var cards = Map<Int, Card>()
  for turn in turns {
    for chat in [turn.first, turn.second] { cards[chat.guest] = chat.card }
  }

  cards.values()
}
