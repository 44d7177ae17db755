// Deals a card to each guest, so that everyone has exactly one partner.
import random { Rng }
import ./cards { Card, Thing }
import ./party { Party }

// A guest's number is their place in `cards`.
pub type GuestList { pub readonly cards: List<Card> }
  // Exactly one card answers each guest's, and it isn't their own.
  claim every card in @cards { @cards.count(other => other.answers(card)) == 1 }
  claim every card in @cards { not card.answers(card) }

pub fn GuestList.deal(party: Party, edit rng: Rng) -> GuestList {
  var guests = GuestList { cards: [] }
  for card in possible_couples(rng.sample(Thing.all, party.things), edit rng) {
    if guests.cards.size < party.guest_count() { guests.invite_couple(card) }
  }

  guests.shuffle(edit rng)
  guests
}

// Adds a guest who has this card, and their partner, unless that would give anyone a second one.
fn GuestList.invite_couple(edit self, card: Card) {
  if card.offer == card.wish or @cards.any(other => other == card or other.answers(card)) { return }
  @cards.push(card)
  @cards.push(Card { offer: card.wish, wish: card.offer })
}

// After this, a guest's number says nothing about who their partner is.
fn GuestList.shuffle(edit self, edit rng: Rng) { rng.shuffle(edit @cards) }

// Lists one card of each couple that these things allow. The first ones link the things in a ring,
// which puts each thing in two couples, and so gives every guest a near match.
fn possible_couples(things: [Thing], edit rng: Rng) -> List<Card> {
  var ring = List<Card>(), others = List<Card>()
  for at, offer in things {
    ring.push(Card { offer, wish: things[(at + 1) % things.size] })
    for wish in things[..at] { others.push(Card { offer, wish }) }
  }

  rng.shuffle(edit others)
  ring + others
}
