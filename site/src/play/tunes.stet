// Each thing has its own note, so a guest's card is a tune of two notes, and their partner's is the
// same tune backward. It gives the ear something to remember too.
import ../rules/cards { Card, Thing }
import ../rules/evening { Phase }

// A pentatonic scale, on which any two notes sound well together.
const scale: [F64] = [261.6, 293.7, 329.6, 392.0, 440.0, 523.3, 587.3, 659.3, 784.0, 880.0]
const flourish: [F64] = [523.3, 659.3, 784.0, 1046.5]

// The pitches to play, in hertz, as a phase begins.
pub fn tune(phase: Phase) -> List<F64> {
  match phase {
    :chatting(chat) => motif(chat.card)
    :introduced(turn) if turn.is_match() => motif(turn.second.card) + flourish
    :introduced(turn) => motif(turn.second.card)
    :swapping(_) => [1568.0, 1568.0, 1568.0]  // A spoon on a glass.
    :over => flourish + flourish.reversed() + flourish
    :mingling => []
  }
}

fn motif(card: Card) -> List<F64> { [pitch(card.offer), pitch(card.wish)] }

fn pitch(thing: Thing) -> F64 { scale[Int(thing)] }

test "partners have the same tune backward, and nobody else shares it" (card: Card, other: Card) {
  expect (motif(card) == motif(other).reversed()) == card.answers(other)
}
