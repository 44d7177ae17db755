// The harm that a review or Winnie must never do, stated of the cards that only an Evening knows.
part of evening

import ../knowable { knowable_matches_are_certain }
import ../review { Note, is_sound }

// What the aunt says of a real evening is true of its real guests, though she never sees their
// list.
pub proof fn notes_are_true_of_the_guests(evening: Evening, at: Size, note: Note) {
  require evening.turns.get(at) == note.turn
  require is_sound(note, evening.turns[..at], evening.occasion.party.guest_count())

  spec cards = evening.guests.cards
  spec earlier = evening.turns[..at]
  spec partner = evening.guests.partner_of(note.turn.first.guest)

  // Each match that she calls knowable is a couple who weren't yet dancing.
  claim every pair in note.knowable {
    cards[pair.one].answers(cards[pair.other])
      and not is_paired(earlier, pair.one)
      and not is_paired(earlier, pair.other)
  } by {
    knowable_matches_are_certain(evening.guests, earlier, note.turn.first, pair)
  }

  // She never blames the player if the second guest and the right partner were both strangers.
  claim if every seen in earlier {
    not seen.involves(note.turn.second.guest) and not seen.involves(partner)
  } {
    not note.verdict.is_forgetting()
  }

  // Nor does she hold anything about one of Winnie's turns against the player.
  claim if note.turn.by == :winnie {
    not note.verdict.is_forgetting() and not note.was_tempted and note.knowable.is_empty()
  }

  // Without Winnie, every turn is the player's, and is judged.
  claim if not evening.occasion.has_rival { note.turn.by == :you and note.verdict != :not_judged }

  // Whoever she says was forgotten is the partner, and was still there to be picked.
  claim if note.verdict is :forgot_partner(chat) {
    chat.guest == partner and not is_paired(earlier, partner)
  }

  // Nor does she put a miss down to bad luck when the first guest's match was knowable.
  claim if note.verdict == :unlucky {
    every pair in note.knowable { not pair.has(note.turn.first.guest) }
  }
}

// Winnie never peeks. She picks the same guest at any two evenings that look the same so far,
// whatever cards their strangers hold, and whoever is going to change tables.
pub proof fn winnie_never_peeks(one: Evening, other: Evening) {
  // Their seeds may differ.
  require one.occasion.party == other.occasion.party
  require one.occasion.has_rival == other.occasion.has_rival
  require one.chairs == other.chairs, one.turns == other.turns, one.phase == other.phase
  claim one.winnies_pick() == other.winnies_pick()
}
