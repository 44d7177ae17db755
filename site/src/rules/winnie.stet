// How Cousin Winnie picks. She's given the seating and the chats that have been shown, and never
// the guest list, so she can't peek.
import ./party { Chair, Guest, Party }
import ./turns { Chat, Turn, is_paired, recall }

pub table turns_remembered(party: Party) -> Size {
  :tea     => 2
  :supper  => 3
  :wedding => 4
}

// `first` is her first chat of this turn, once she has had it.
pub fn choose(party: Party, turns: [Turn], chairs: [Chair], first: Chat?) -> Guest? {
  claim match result {
    some(pick) => is_her_pick(pick, party, turns, chairs, first)
    none => every guest in 0..chairs.size { not is_free(guest, turns, first) }
  }

  // Sorting by the latest chat, and then by the chair, gives her ranking.
  prove every one in 0..chairs.size {
    every other in 0..chairs.size {
      if one != other and outranks(one, other, turns, chairs) {
        (last_heard(turns, one), chairs[one]) < (last_heard(turns, other), chairs[other])
      }
    }
  }

  recent = turns[max(turns.size - turns_remembered(party), 0)..]
  List<Guest>
    .filled_by(chairs.size, guest => guest)
    .filter(guest => not is_paired(turns, guest) and first?.guest != guest)
    .min_by(
      guest => (not makes_a_match(guest, recent, first), last_heard(turns, guest), chairs[guest])
    )
}

// Whether she remembers the guest, and either has their partner with her or remembers them too.
fn makes_a_match(guest: Guest, recent: [Turn], first: Chat?) -> Bool {
  claim result == is_remembered_match(guest, recent, first)

  recent.any(
    turn => [turn.first, turn.second].any(
      chat => chat.guest == guest and match first {
        some(open) => open.card.answers(chat.card)
        none => recall(recent, other => other.card.answers(chat.card)) is not none
      }
    )
  )
}

// The number of the guest's latest chat, counting from 1, or 0 if nobody has heard them.
fn last_heard(turns: [Turn], guest: Guest) -> Int {
  at = turns.find_last_where(turn => turn.involves(guest)) else return 0
  2 * at + if turns[at].second.guest == guest { 2 } else { 1 }
}

// She goes for a match that she remembers if there is one, and then by rank.
pub spec fn is_her_pick(
  pick: Guest,
  party: Party,
  turns: [Turn],
  chairs: [Chair],
  first: Chat?,
) -> Bool {
  pick < chairs.size and is_free(pick, turns, first) and every other in 0..chairs.size {
    if other != pick and is_free(other, turns, first) {
      if is_promising(pick, party, turns, first) == is_promising(other, party, turns, first) {
        not outranks(other, pick, turns, chairs)
      } else {
        is_promising(pick, party, turns, first)
      }
    }
  }
}

spec fn is_free(guest: Guest, turns: [Turn], first: Chat?) -> Bool {
  not is_paired(turns, guest) and if first is some(open) { open.guest != guest }
}

spec fn is_promising(guest: Guest, party: Party, turns: [Turn], first: Chat?) -> Bool {
  span = match party {
    :tea => 2
    :supper => 3
    :wedding => 4
  }

  is_remembered_match(guest, turns[max(turns.size - span, 0)..], first)
}

spec fn is_remembered_match(guest: Guest, recent: [Turn], first: Chat?) -> Bool {
  any turn in recent {
    (turn.first.guest == guest and is_answered(turn.first, recent, first))
      or (turn.second.guest == guest and is_answered(turn.second, recent, first))
  }
}

spec fn is_answered(chat: Chat, recent: [Turn], first: Chat?) -> Bool {
  if first is some(open) { return open.card.answers(chat.card) }
  any turn in recent {
    turn.first.card.answers(chat.card) or turn.second.card.answers(chat.card)
  }
}

// Two strangers go by their chairs. Otherwise `one` is ahead if `other` has been heard since.
spec fn outranks(one: Guest, other: Guest, turns: [Turn], chairs: [Chair]) -> Bool {
  require one < chairs.size, other < chairs.size

  if every turn in turns { not turn.involves(one) and not turn.involves(other) } {
    return chairs[one] < chairs[other]
  }

  any at, turn in turns {
    turn.involves(other)
      and turn.second.guest != one
      and every later in at + 1..turns.size { not turns[later].involves(one) }
  }
}
