// The record of what the player has been shown. It's all that the aunt gets to see.
import ./cards { Card }
import ./party { Chair, Guest }

// What a guest said, where they sat at the time, and on which turn, counting from 1.
pub data Chat { guest: Guest, card: Card, chair: Chair, turn: Int }

// The player chats with two guests, and introduces them to each other.
pub data Turn { first: Chat, second: Chat }

pub fn Turn.is_match(self) -> Bool { @first.card.answers(@second.card) }

pub fn Turn.is_near_match(self) -> Bool { @first.card.nearly_answers(@second.card) }

// The two chats of a near match, starting with the guest whose wish was answered.
pub fn Turn.pleased_first(self) -> (Chat, Chat) {
  if @first.card.wish == @second.card.offer { (@first, @second) } else { (@second, @first) }
}

pub fn Turn.involves(self, guest: Guest) -> Bool { @first.guest == guest or @second.guest == guest }

pub fn is_paired(turns: [Turn], guest: Guest) -> Bool {
  turns.any(turn => turn.is_match() and turn.involves(guest))
}
