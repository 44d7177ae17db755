// What a guest reveals in a chat, and how well two guests suit each other.

pub type Thing =
  | cake
  | music
  | flowers
  | sailing
  | stories
  | tea
  | stars
  | painting
  | kittens
  | kites

pub data Card { offer: Thing, wish: Thing }

// Whether each of the two offers just what the other hopes for.
pub fn Card.answers(self, other: Card) -> Bool {
  // Most claims lean on this function, so it's pinned to the one card that fits both ways.
  claim result == (other == Card { offer: @wish, wish: @offer })

  @offer == other.wish and @wish == other.offer
}

// Whether one of the two would get their wish, and the other wouldn't.
pub fn Card.nearly_answers(self, other: Card) -> Bool {
  claim result == ((@offer == other.wish or @wish == other.offer) and not @answers(other))

  (@offer == other.wish) != (@wish == other.offer)
}
