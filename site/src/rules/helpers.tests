import random
import ./cards { Card }
import ./contest { player_after }
import ./evening { Evening }
import ./occasion { Occasion }
import ./party { Guest, Party }
import ./turns { Chat, Turn }

// A small party to reason about by hand. The couples are 0 and 1, 2 and 3, 4 and 5, and 6 and 7.
pub const sample_cards: List<Card> = [
  Card { offer: :cake, wish: :music },
  Card { offer: :music, wish: :cake },
  Card { offer: :music, wish: :tea },
  Card { offer: :tea, wish: :music },
  Card { offer: :tea, wish: :kites },
  Card { offer: :kites, wish: :tea },
  Card { offer: :kites, wish: :cake },
  Card { offer: :cake, wish: :kites },
]

pub fn sample_chat(guest: Guest, turn: Int) -> Chat {
  Chat { guest, card: sample_cards[guest], chair: guest, turn }
}

pub fn sample_turns(picks: [(Guest, Guest)], has_rival: Bool = false) -> List<Turn> {
  var turns = List<Turn>()
  for at, (first, second) in picks {
    turns.push(Turn {
      by: player_after(turns, has_rival),
      first: sample_chat(first, at + 1),
      second: sample_chat(second, at + 1),
    })
  }

  turns
}

// An evening with a little of everything. Guests 0 and 2 are a near match, as are 1 and 3.
pub const muddled_picks: List<(Guest, Guest)> = [
  (0, 2), (1, 3), (3, 1), (0, 2), (2, 0), (1, 0), (4, 5), (2, 3), (6, 7),
]

// Tries these picks at a real party, and then finishes the evening by trying every pair in order.
pub fn played_out(party: Party, seed: Int, picks: [u8]) -> Evening {
  var evening = Evening(Occasion { party, seed })
  for pick in picks { chat(edit evening, Int(pick) % party.guest_count()) }
  for guest in 0..party.guest_count() {
    if evening.phase is :chatting(_) { chat(edit evening, guest) }
  }

  for one in 0..party.guest_count() {
    for other in one + 1..party.guest_count() {
      if not evening.is_single(one) or not evening.is_single(other) { continue }
      chat(edit evening, one)
      chat(edit evening, other)
    }
  }

  expect evening.phase == :over
  evening
}

// Plays a whole contest. Once these picks have run out, you try guests at random.
pub fn contest_played_out(party: Party, seed: Int, picks: [u8]) -> Evening {
  var evening = Evening(Occasion { party, seed, has_rival: true }), rng = random.new(seed), next = 0
  while evening.phase != :over {
    if evening.winnies_pick() is some(guest) {
      chat(edit evening, guest)
    } else {
      chat(edit evening, Int(picks.get(next) else u8(rng.below(256))) % party.guest_count())
      next += 1
    }
  }

  evening
}

fn chat(edit evening: Evening, guest: Guest) {
  _ = evening.advance(:chat(guest))
  _ = evening.advance(:move_on)
  _ = evening.advance(:sit_down)
}
