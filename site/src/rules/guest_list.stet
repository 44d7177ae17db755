// Deals a card to each guest, so that everyone has exactly one partner.
import random { Rng }
import ./cards { Card, Thing }
import ./party { Guest, Party }

// A guest's number is their place in `cards`.
pub type GuestList { pub readonly cards: List<Card> }
  // Exactly one card answers each guest's, and it isn't their own.
  claim every card in @cards { @cards.count(other => other.answers(card)) == 1 }
  claim every card in @cards { not card.answers(card) }

pub fn GuestList.deal(party: Party, edit rng: Rng) -> GuestList {
  // Every chair is filled. An empty list would keep the rule above too.
  claim result.cards.size == party.guest_count()

  things = rng.sample(Thing.all, party.things)
  couples = possible_couples(things, edit rng)
  var guests = GuestList { cards: [] }
  for at, card in couples {
    invariant guests.cards.size % 2 == 0 and guests.cards.size <= party.guest_count()
    invariant guests.cards.size == party.guest_count() or every tried in couples[..at] {
      tried.offer == tried.wish or has_couple(guests.cards, tried)
    }

    if guests.cards.size < party.guest_count() { guests.invite_couple(card) }
  }

  // If a chair were still empty, every card would have been dealt, and there are too many for that.
  prove things.all_distinct(thing => thing)
  prove if guests.cards.size < party.guest_count() { false } by {
    pigeonhole(all_cards(things), card => card, guests.cards)
  }

  guests.shuffle(edit rng)
  guests
}

// The one other guest who fits. It's only for proofs, so no code can ask.
pub spec fn GuestList.partner_of(self, guest: Guest) -> Guest {
  require guest < @cards.size
  claim result < @cards.size and result != guest
  claim every other, card in @cards { card.answers(@cards[guest]) == (other == result) }
  claim every other, card in @cards { card.answers(@cards[result]) == (other == guest) }

  @cards.find_where(card => card.answers(@cards[guest])) else guest
}

// Adds a guest who has this card, and their partner, unless that would give anyone a second one.
fn GuestList.invite_couple(edit self, card: Card) {
  claim card.offer == card.wish or has_couple(@cards, card)
  claim @cards == old @cards
    or @cards == old @cards + [card, Card { offer: card.wish, wish: card.offer }]

  if card.offer == card.wish or @cards.any(other => other == card or other.answers(card)) { return }
  @cards.push(card)
  @cards.push(Card { offer: card.wish, wish: card.offer })
}

// After this, a guest's number says nothing about who their partner is.
fn GuestList.shuffle(edit self, edit rng: Rng) { rng.shuffle(edit @cards) }

// Lists one card of each couple that these things allow. The first ones link the things in a ring,
// which puts each thing in two couples, and so gives every guest a near match.
fn possible_couples(things: [Thing], edit rng: Rng) -> List<Card> {
  claim links_all(result, things)

  var ring = List<Card>(), others = List<Card>()
  for at, offer in things {
    invariant links_all(others, things[..at])

    ring.push(Card { offer, wish: things[(at + 1) % things.size] })
    for wish in things[..at] { others.push(Card { offer, wish }) }
  }

  rng.shuffle(edit others)
  ring + others
}

spec fn links_all(cards: [Card], things: [Thing]) -> Bool {
  every later in 0..things.size {
    every earlier in 0..later {
      cards.has(Card { offer: things[later], wish: things[earlier] })
    }
  }
}

spec fn has_couple(cards: [Card], card: Card) -> Bool {
  cards.has(card) and cards.has(Card { offer: card.wish, wish: card.offer })
}

// Every card that offers one of these things and hopes for another.
spec fn all_cards(things: [Thing]) -> [Card] {
  claim result.size == things.size * (things.size - 1)
  claim every card in result { things.has(card.offer) and things.has(card.wish) }
  claim if things.all_distinct(thing => thing) {
    result.all_distinct(card => card) and every card in result { card.offer != card.wish }
  }

  last = things.last() else return []
  others = things[..things.size - 1]
  all_cards(others)
    + others.map(wish => Card { offer: last, wish })
    + others.map(offer => Card { offer, wish: last })
}
