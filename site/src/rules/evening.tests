import ./helpers { played_out }

fn partner_of(evening: Evening, guest: Guest) -> Guest {
  cards = evening.guests.cards
  cards.find_where(card => card.answers(cards[guest])) else panic("no partner")
}

fn introduce(edit evening: Evening, first: Guest, second: Guest) {
  expect evening.advance(:chat(first)) and evening.advance(:chat(second))
  expect evening.advance(:move_on)
}

fn miss(edit evening: Evening) {
  introduce(edit evening, 0, if partner_of(evening, 0) == 1 { 2 } else { 1 })
}

test "a miss is recorded, and leaves both guests single" (seed: Int) {
  var evening = Evening(Occasion { party: :tea, seed })
  miss(edit evening)
  expect evening.turns.size == 1 and evening.singles().size == 8
  expect evening.phase == :mingling
}

test "a couple can't be chatted with again" (seed: Int) {
  var evening = Evening(Occasion { party: :tea, seed })
  partner = partner_of(evening, 0)
  introduce(edit evening, 0, partner)
  expect evening.singles().size == 6
  expect not evening.advance(:chat(0)) and not evening.advance(:chat(partner))
}

test "a guest can't be introduced to themselves, or to someone who isn't there" {
  var evening = Evening(Occasion { party: :tea, seed: 1 })
  expect evening.advance(:chat(3))
  expect not evening.advance(:chat(3)) and not evening.advance(:chat(8))
}

test "two guests swap after the fourth turn at tea, and nobody chats until they sit" (seed: Int) {
  var evening = Evening(Occasion { party: :tea, seed })
  for _ in 0..4 { miss(edit evening) }
  :swapping(swap) = evening.phase else panic("nobody is swapping")
  expect evening.chairs == [0, 1, 2, 3, 4, 5, 6, 7]
  expect not evening.advance(:chat(0))

  expect evening.advance(:sit_down)
  expect evening.chairs[swap.one] == swap.other and evening.chairs[swap.other] == swap.one
  expect (swap.one < 4) != (swap.other < 4)
}

test "swaps come every four turns, or every three at the wedding" (seed: Int) {
  for (party, expected) in [(Party.tea, 3), (Party.supper, 3), (Party.wedding, 4)] {
    var evening = Evening(Occasion { party, seed }), swaps = 0
    for _ in 0..12 {
      miss(edit evening)
      if evening.advance(:sit_down) { swaps += 1 }
    }

    expect swaps == expected
  }
}

test "a chat after a swap has the new chair, and the earlier seatings are kept" (seed: Int) {
  var evening = Evening(Occasion { party: :tea, seed })
  for _ in 0..4 { miss(edit evening) }
  :swapping(swap) = evening.phase else panic("nobody is swapping")
  expect evening.advance(:sit_down)
  introduce(edit evening, swap.one, swap.other)

  turn = evening.turns[4]
  expect (turn.first.turn, turn.first.chair) == (5, swap.other)
  expect (turn.second.turn, turn.second.chair) == (5, swap.one)
  expect evening.seatings[3] == [0, 1, 2, 3, 4, 5, 6, 7] and evening.seatings[4] == evening.chairs
}

test "whatever has happened, the evening can be finished" (party: Party, seed: Int, picks: [u8]) {
  var evening = Evening(Occasion { party, seed })
  for pick in picks {
    _ = evening.advance(:chat(Int(pick) % party.guest_count()))
    settle(edit evening)
  }

  for _ in 0..party.guest_count() {
    guest = match evening.phase {
      :chatting(first) => partner_of(evening, first.guest)
      :over => break
      else => evening.singles()[0]
    }

    expect evening.advance(:chat(guest))
    settle(edit evening)
  }

  expect evening.phase == :over
  expect evening.turns.count(turn => turn.is_match()) == party.guest_count() / 2
}

fn settle(edit evening: Evening) {
  _ = evening.advance(:move_on)
  if evening.phase is :swapping(swap) {
    expect evening.is_single(swap.one) and evening.is_single(swap.other)
    expect evening.advance(:sit_down)
  }
}

// A link has only the seed, and the diary only the steps. If the deal or the swaps changed, a saved
// evening would be reviewed by cards and chairs that the player never saw. These values were
// recorded from the game, and the page tests pin the tea.
test "a seed deals the same guests, and makes the same swaps, as it always has" {
  supper = played_out(:supper, 1, [])
  expect spelled_cards(supper) == """
    stars/tea music/kittens tea/painting kittens/painting music/stars tea/stars
    stars/kittens kittens/stars stars/music painting/tea painting/kittens kittens/music
    """
  expect supper.chairs == [0, 11, 6, 3, 10, 5, 4, 7, 8, 9, 2, 1]

  wedding = played_out(:wedding, 1, [])
  expect spelled_cards(wedding) == """
    stars/tea painting/flowers tea/painting flowers/sailing sailing/music sailing/flowers
    kittens/sailing music/kittens sailing/kittens tea/stars kittens/music stars/music
    music/stars music/tea painting/tea tea/music flowers/painting music/sailing
    """
  expect wedding.chairs == [0, 1, 2, 12, 6, 9, 3, 14, 8, 10, 16, 7, 17, 11, 5, 4, 13, 15]
}

fn spelled_cards(evening: Evening) -> Text {
  words = evening.guests.cards.map(card => "{card.offer.name}/{card.wish.name}")
  List.filled_by(words.size / 6, row => words[row * 6..row * 6 + 6].join(" ")).join("\n")
}
