// Why a match that the aunt calls knowable really is one.
part of knowable

import ../guest_list { GuestList }

// A rising list whose members are those of a pair is that pair.
proof fn is_just(guests: [Guest], pair: Pair) {
  require every later in 0..guests.size {
    every at in 0..later { guests[at] < guests[later] }
  }

  require pair.one < pair.other, guests.has(pair.one), guests.has(pair.other)
  require every guest in guests { pair.has(guest) }
  claim guests == [pair.one, pair.other]
}

// The aunt never says that a match was knowable unless the player could be sure of it. The two are
// single, and they're a couple in every deal that agrees with what had been shown.
pub proof fn knowable_matches_are_certain(
  deal: GuestList,
  earlier: [Turn],
  first: Chat,
  pair: Pair,
) {
  require agrees_with(deal.cards, earlier, first),
    is_knowable(pair, earlier, first, deal.cards.size)
  claim deal.cards[pair.one].answers(deal.cards[pair.other])
  claim not is_paired(earlier, pair.one) and not is_paired(earlier, pair.other)

  if were_heard_to_fit(pair.one, pair.other, earlier, first) { return }

  // The partner of one of the last two is unaccounted for as well, and so must be the other.
  partner = deal.partner_of(pair.one)
  prove is_unaccounted_for(partner, earlier, first, deal.cards.size)
}

// Whether each chat showed the card that its guest has in this deal.
pub spec fn agrees_with(cards: [Card], earlier: [Turn], first: Chat) -> Bool {
  cards.get(first.guest) == first.card and every turn in earlier {
    cards.get(turn.first.guest) == turn.first.card
      and cards.get(turn.second.guest) == turn.second.card
  }
}
