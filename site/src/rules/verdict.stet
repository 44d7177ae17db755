// The aunt's judgment of one turn. She's given the turns so far and never the guest list, so she
// can't know anything that the player wasn't shown.
import ./turns { Chat, Turn, recall }

// A case that holds a chat holds the aunt's evidence, from an earlier turn.
pub type Verdict =
  | remembered(Chat)      // A match with a guest who had been heard.
  | first_try             // A match with a stranger.
  | unlucky               // A miss with a stranger, when the right partner was a stranger too.
  | forgot_partner(Chat)  // A miss, although the right partner had been heard.
  | asked_again(Chat)     // A miss with a guest who had been heard, and so was known not to fit.
  | not_judged            // One of Winnie's turns.

pub fn Verdict.is_forgetting(self) -> Bool {
  claim result == (self is not :remembered(_) | :first_try | :unlucky | :not_judged)

  self is :forgot_partner(_) | :asked_again(_)
}

pub fn judge(earlier: [Turn], turn: Turn) -> Verdict {
  claim is_fair(result, earlier, turn)

  // An unlucky first look is never called forgetting: she blames a turn only if it missed, and she
  // can point to an earlier chat that would have prevented that.
  claim if result.is_forgetting() {
    not turn.is_match() and any seen in earlier {
      would_have_helped(seen.first, turn) or would_have_helped(seen.second, turn)
    }
  }

  // You're never blamed for one of Winnie's turns, nor let off one of your own.
  claim (result == :not_judged) == (turn.by == :winnie)

  if turn.by == :winnie { return :not_judged }
  second_before = recall(earlier, chat => chat.guest == turn.second.guest)
  if turn.is_match() {
    return if second_before is some(chat) { :remembered(chat) } else { :first_try }
  }

  if recall(earlier, chat => chat.card.answers(turn.first.card)) is some(partner) {
    return :forgot_partner(partner)
  }

  if second_before is some(chat) { :asked_again(chat) } else { :unlucky }
}

// When each verdict is the right one. Just one case fits any turn.
pub spec fn is_fair(verdict: Verdict, earlier: [Turn], turn: Turn) -> Bool {
  if turn.by == :winnie { return verdict == :not_judged }
  is_partner_known = any seen in earlier {
    seen.first.card.answers(turn.first.card) or seen.second.card.answers(turn.first.card)
  }

  is_second_known = any seen in earlier { seen.involves(turn.second.guest) }
  match verdict {
    :remembered(chat) =>
      turn.is_match() and was_shown(earlier, chat) and chat.guest == turn.second.guest
    :first_try => turn.is_match() and not is_second_known
    :unlucky => not turn.is_match() and not is_partner_known and not is_second_known
    :forgot_partner(chat) =>
      not turn.is_match() and was_shown(earlier, chat) and chat.card.answers(turn.first.card)
    :asked_again(chat) => not turn.is_match()
      and not is_partner_known
      and was_shown(earlier, chat)
      and chat.guest == turn.second.guest
    :not_judged => false
  }
}

spec fn was_shown(turns: [Turn], chat: Chat) -> Bool {
  any turn in turns { turn.first == chat or turn.second == chat }
}

spec fn would_have_helped(chat: Chat, turn: Turn) -> Bool {
  chat.guest == turn.second.guest
    or (chat.card.offer == turn.first.card.wish and chat.card.wish == turn.first.card.offer)
}
