part of knowable

import ../guest_list { GuestList }

// A rising list whose members are those of a pair is that pair.
proof fn is_just(guests: [Guest], pair: Pair) {
  require every later in 0..guests.size {
    every at in 0..later { guests[at] < guests[later] }
  }

  require pair.one < pair.other, guests.has(pair.one), guests.has(pair.other)
  require every guest in guests { pair.has(guest) }
  claim guests == [pair.one, pair.other]

  prove if guests.size > 2 { guests[0] < guests[1] < guests[2] }
}

// The aunt never says that a match was knowable unless the player could be sure of it. The two are
// single, and they're a couple in every deal that agrees with what had been shown.
pub proof fn knowable_matches_are_certain(
  deal: GuestList,
  earlier: [Turn],
  first: Chat,
  pair: Pair,
) {
  require agrees_with(deal.cards, earlier, first),
    is_knowable(pair, earlier, first, deal.cards.size)
  claim deal.cards[pair.one].answers(deal.cards[pair.other])
  claim not is_paired(earlier, pair.one) and not is_paired(earlier, pair.other)

  cards = deal.cards
  prove every guest in 0..cards.size {
    if known_card(earlier, first, guest) is some(card) {
      card == cards[guest] and not is_paired(earlier, guest)
    }
  }

  if were_heard_to_fit(pair.one, pair.other, earlier, first) { return }
  prove is_unaccounted_for(pair.one, earlier, first, cards.size)
  prove is_unaccounted_for(pair.other, earlier, first, cards.size)
  partner = deal.partner_of(pair.one)
  prove not is_paired(earlier, partner)
  prove is_unaccounted_for(partner, earlier, first, cards.size)
}

pub spec fn agrees_with(cards: [Card], earlier: [Turn], first: Chat) -> Bool {
  cards.get(first.guest) == first.card and every turn in earlier {
    cards.get(turn.first.guest) == turn.first.card
      and cards.get(turn.second.guest) == turn.second.card
  }
}
