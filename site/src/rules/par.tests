import ./evening { Evening }
import ./helpers { muddled_picks, played_out, sample_turns }
import ./occasion { Occasion }
import ./party { Guest, Party }
import ./review { tally, temptations, write_notes }
import ./turns { recall }

test "par is a turn for each couple, and one for each miss that memory couldn't prevent" {
  expect par(sample_turns([(0, 1), (2, 3), (4, 5), (6, 7)])) == 4
  expect par(sample_turns(muddled_picks)) == 5
  expect par(sample_turns([(0, 2), (4, 1), (6, 3), (5, 7)])) == 7
}

// Plays as the aunt would, knowing only what the chats have shown.
fn perfect_pick(evening: Evening) -> Guest {
  singles = List<Guest>
    .filled_by(evening.chairs.size, guest => guest)
    .filter(guest => evening.is_single(guest))
  strangers = singles.filter(guest => not evening.turns.any(turn => turn.involves(guest)))
  :chatting(first) = evening.phase else return strangers.first() else singles[0]
  if recall(evening.turns, chat => chat.card.answers(first.card)) is some(partner) {
    return partner.guest
  }

  strangers.first_where(guest => guest != first.guest) else panic("the partner is nowhere")
}

test "a player who forgets nothing is never blamed, and finishes on par" (party: Party, seed: Int) {
  var evening = Evening(Occasion { party, seed })
  while evening.phase != :over {
    expect evening.advance(:chat(perfect_pick(evening)))
    _ = evening.advance(:move_on)
    _ = evening.advance(:sit_down)
  }

  expect tally(write_notes(evening.turns, party.guest_count())).forgotten == 0
  expect temptations(evening.turns) == []
  expect evening.turns.size == par(evening.turns)
}

// The slow model plays each turn out, and keeps the cards of those who are still waiting.
fn turns_with_perfect_memory(order: [Card]) -> Int {
  var strangers = order.reversed(), waiting = List<Card>(), turns = 0
  while not strangers.is_empty() or not waiting.is_empty() {
    turns += 1
    known = waiting.first_where(card => waiting.has(partner_card(card)))
    first = known else strangers.pop() else panic("nobody is left to meet")
    second = if waiting.has(partner_card(first)) {
      partner_card(first)
    } else {
      strangers.pop() else panic("the partner is nowhere")
    }

    if second == partner_card(first) {
      waiting.retain(card => card != first and card != second)
    } else {
      waiting.extend([first, second])
    }
  }

  turns
}

fn partner_card(card: Card) -> Card { Card { offer: card.wish, wish: card.offer } }

test "however the player muddles, par is what perfect memory takes in their order" (
  party: Party,
  seed: Int,
  picks: [u8],
) {
  turns = played_out(party, seed, picks).turns
  var order = List<Card>()
  for turn in turns {
    for card in [turn.first.card, turn.second.card] {
      if not order.has(card) { order.push(card) }
    }
  }

  expect par(turns) == turns_with_perfect_memory(order) and par(turns) <= turns.size
}

// Three guesses are enough for the most misses that she can have among eight guests.
test "no luck beats par, even if a few guesses are followed by nothing but matches" {
  pairs = List<(Guest, Guest)>.filled_by(64, at => (at / 8, at % 8)).filter(it => it.0 != it.1)
  for second in pairs {
    for third in pairs {
      for first in [(0, 1), (0, 2)] {
        turns = sample_turns(allowed([first, second, third, (0, 1), (2, 3), (4, 5), (6, 7)]))
        expect par(turns) <= turns.size
      }
    }
  }
}

// Leaves out each turn with a guest who would be dancing by then. Half a sample guest's number is
// their couple's.
fn allowed(picks: [(Guest, Guest)]) -> List<(Guest, Guest)> {
  var kept = List<(Guest, Guest)>(), couples = Set<Guest>()
  for (first, second) in picks {
    if couples.has(first / 2) or couples.has(second / 2) { continue }
    kept.push((first, second))
    if first / 2 == second / 2 { couples.add(first / 2) }
  }

  kept
}
