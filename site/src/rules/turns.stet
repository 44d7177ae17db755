// The record of what the player has been shown. It's all that the aunt or Winnie gets to hear.
import ./cards { Card }
import ./party { Chair, Guest }

// What a guest said, where they sat at the time, and on which turn, counting from 1.
pub data Chat { guest: Guest, card: Card, chair: Chair, turn: Int }

// Winnie plays only in a contest.
pub type Player = you | winnie

// A player chats with two guests, and introduces them to each other.
pub data Turn { by: Player, first: Chat, second: Chat }

pub fn Turn.is_match(self) -> Bool {
  claim result == (wishes_answered(self) == 2)

  @first.card.answers(@second.card)
}

pub fn Turn.is_near_match(self) -> Bool {
  claim result == (wishes_answered(self) == 1)

  @first.card.nearly_answers(@second.card)
}

spec fn wishes_answered(turn: Turn) -> Int {
  (one, other) = (turn.first.card, turn.second.card)
  Int(one.wish == other.offer) + Int(other.wish == one.offer)
}

// The two chats of a near match, starting with the guest whose wish was answered.
pub fn Turn.pleased_first(self) -> (Chat, Chat) {
  claim result == (@first, @second) or result == (@second, @first)
  claim if @is_near_match() { result.0.card.wish == result.1.card.offer }

  if @first.card.wish == @second.card.offer { (@first, @second) } else { (@second, @first) }
}

pub fn Turn.involves(self, guest: Guest) -> Bool {
  claim result == [@first.guest, @second.guest].has(guest)

  @first.guest == guest or @second.guest == guest
}

pub fn is_paired(turns: [Turn], guest: Guest) -> Bool {
  claim result == any turn in turns { wishes_answered(turn) == 2 and turn.involves(guest) }

  turns.any(turn => turn.is_match() and turn.involves(guest))
}

// Returns the latest chat that's wanted.
pub fn recall(turns: [Turn], is_wanted: pure fn(Chat) -> Bool) -> Chat? {
  turn = try turns.last_where(turn => is_wanted(turn.first) or is_wanted(turn.second))
  if is_wanted(turn.second) { turn.second } else { turn.first }
}
