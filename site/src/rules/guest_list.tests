import random

fn dealt(party: Party, seed: Int) -> List<Card> {
  var rng = random.new(seed)
  GuestList.deal(party, edit rng).cards
}

test "each party has its full number of guests" (seed: Int) {
  expect Party.all.map(party => dealt(party, seed).size) == [8, 12, 18]
}

test "every guest has one partner, and at least two near matches" (party: Party, seed: Int) {
  cards = dealt(party, seed)
  for card in cards {
    expect cards.count(other => other.offer == card.wish and other.wish == card.offer) == 1
    expect cards.count(other => other.nearly_answers(card)) >= 2
  }
}

test "the first guest's partner could be any of the others" {
  var partners = Set<Int>()
  for seed in 0..100 {
    cards = dealt(:tea, seed)
    partners.add(cards.find_where(card => card.answers(cards[0])) else panic("no partner"))
  }

  expect partners.size == 7
}
