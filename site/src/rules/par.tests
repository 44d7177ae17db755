import ./evening { Evening }
import ./helpers { muddled_picks, sample_turns }
import ./party { Guest, Party }
import ./review { tally, temptations, write_notes }
import ./verdict { recall }

test "par is a turn for each couple, and one for each miss that memory couldn't prevent" {
  expect par(sample_turns([(0, 1), (2, 3), (4, 5), (6, 7)])) == 4
  expect par(sample_turns(muddled_picks)) == 5
  expect par(sample_turns([(0, 2), (4, 1), (6, 3), (5, 7)])) == 7
}

// Plays as the aunt would, knowing only what the chats have shown.
fn perfect_pick(evening: Evening) -> Guest {
  singles = List<Guest>
    .filled_by(evening.chairs.size, guest => guest)
    .filter(guest => evening.is_single(guest))
  strangers = singles.filter(guest => not evening.turns.any(turn => turn.involves(guest)))
  :chatting(first) = evening.phase else return strangers.first() else singles[0]
  if recall(evening.turns, chat => chat.card.answers(first.card)) is some(partner) {
    return partner.guest
  }

  strangers.first_where(guest => guest != first.guest) else panic("the partner is nowhere")
}

test "a player who forgets nothing is never blamed, and finishes on par" (party: Party, seed: Int) {
  var evening = Evening(party, seed)
  while evening.phase != :over {
    expect evening.advance(:chat(perfect_pick(evening)))
    _ = evening.advance(:move_on)
    _ = evening.advance(:sit_down)
  }

  expect tally(write_notes(evening.turns, party.guest_count())).forgotten == 0
  expect temptations(evening.turns) == []
  expect evening.turns.size == par(evening.turns)
}
