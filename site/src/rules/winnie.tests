import ./cards { Card }
import ./evening { Evening }
import ./helpers { contest_played_out, sample_chat, sample_turns }
import ./occasion { Occasion }

const in_order: [Chair] = [0, 1, 2, 3, 4, 5, 6, 7]

fn first_pick(party: Party, picks: [(Guest, Guest)], chairs: [Chair] = in_order) -> Guest? {
  choose(party, sample_turns(picks), chairs, none)
}

test "strangers come first, by the chairs that they have now" {
  expect first_pick(:tea, [(0, 2)]) == 1
  expect first_pick(:tea, [(0, 2)], chairs: [0, 6, 2, 3, 4, 5, 1, 7]) == 6
}

test "then comes the longest unheard, and of two from one turn, the one who was picked first" {
  expect first_pick(:tea, [(7, 5), (1, 3), (0, 2), (4, 6)]) == 7
  expect first_pick(:tea, [(5, 7), (1, 3), (0, 2), (4, 6)]) == 5
}

test "she remembers two turns at the tea, three at the supper and four at the wedding" {
  (party, span) = each((Party.tea, 2), (Party.supper, 3), (Party.wedding, 4))
  for (since, is_remembered) in [(span - 1, true), (span, false)] {
    var picks: List<(Guest, Guest)> = [(7, 2)]
    picks.grow_by(since, (6, 4))
    expect first_pick(party, picks) == if is_remembered { 7 } else { 0 }

    second = choose(party, sample_turns(picks), in_order, sample_chat(3, picks.size + 1))
    expect second == if is_remembered { 2 } else { 0 }
  }
}

test "on her turn, an evening takes no pick but hers" {
  var evening = Evening(Occasion { party: :tea, seed: 1, has_rival: true })
  expect evening.advance(:chat(0)) and evening.advance(:chat(4)) and evening.advance(:move_on)
  expect not evening.advance(:chat(7)) and evening.advance(:chat(1))
  expect not evening.advance(:chat(3)) and evening.advance(:chat(2))
}

// The owner's words, played out with a ranked list and a store of pictures.
fn model_picks(party: Party, earlier: [Turn], chairs: [Chair], card: Card) -> (Guest, Guest) {
  var heard = List<Guest>(), pictures = Map<Guest, Card>()
  for at, turn in earlier {
    for chat in [turn.first, turn.second] {
      heard.retain(guest => guest != chat.guest)
      heard.push(chat.guest)
      if earlier.size - at <= Int(party) + 2 { pictures[chat.guest] = chat.card }
    }
  }

  by_chair = List<Guest>.filled_by(chairs.size, chair => chairs.find(chair) else panic("no guest"))
  ranked = (by_chair.filter(guest => not heard.has(guest)) + heard).filter(
    guest => not is_paired(earlier, guest)
  )
  first = ranked.first_where(
    guest => pictures.get(guest) is some(own) and pictures.any((_, other) => other.answers(own))
  ) else ranked[0]
  others = ranked.filter(guest => guest != first)
  partner = others.first_where(guest => pictures.get(guest) is some(own) and own.answers(card))
  (first, partner else others[0])
}

test "in any contest, she plays as a plain model of her does" (
  party: Party,
  seed: Int,
  picks: [u8],
) {
  evening = contest_played_out(party, seed, picks)
  var misses = 0
  for at, turn in evening.turns {
    expect (turn.by == :winnie) == (misses % 2 == 1)
    if not turn.is_match() { misses += 1 }
    if turn.by == :you { continue }
    expect (turn.first.guest, turn.second.guest)
      == model_picks(party, evening.turns[..at], evening.seatings[at], turn.first.card)
  }
}

test "a contest has the guests and the swaps of the same turns played alone" (
  party: Party,
  seed: Int,
  picks: [u8],
) {
  contest = contest_played_out(party, seed, picks)
  var alone = Evening(Occasion { party, seed })
  for turn in contest.turns {
    expect alone.advance(:chat(turn.first.guest)) and alone.advance(:chat(turn.second.guest))
    expect alone.phase == :introduced(Turn { ..turn, by: :you }) and alone.advance(:move_on)
    _ = alone.advance(:sit_down)
  }

  expect alone.phase == :over and alone.seatings == contest.seatings
}
