// What the aunt calls each turn, and what she says about it.
import icons
import ../art/people { Person }
import ../rules/review { Note, pair_of }
import ../rules/turns { Chat }

// `wool` is the class that colors the turn, by which of the aunt's three figures it counts toward.
// Winnie's turns count toward none, and have a wool of their own.
pub table Mark   | label: Str           | wool: Literal | icon: icons.Drawing {
  remembered     | "Remembered"         | "match"       | icons.heart
  worked_out     | "Worked out"         | "match"       | icons.puzzle
  lucky          | "Good luck"          | "match"       | icons.clover
  unlucky        | "Bad luck"           | "unlucky"     | icons.cloud_rain
  forgot_partner | "Forgot the partner" | "forgetting"  | icons.eraser
  asked_again    | "Asked again"        | "forgetting"  | icons.repeat
  winnies        | "Winnie's turn"      | "winnies"     | icons.feather
}

pub fn mark(note: Note) -> Mark {
  // A stripe has the color of the figure that it counts toward, so bad luck never looks like a
  // slip.
  claim (result.wool == "forgetting") == note.verdict.is_forgetting()
  claim (result.wool == "unlucky") == (note.verdict == :unlucky)
  claim (result.wool == "winnies") == (note.verdict == :not_judged)

  // A match is put down to luck only if it wasn't knowable.
  claim (result == :lucky)
    == (note.verdict == :first_try and not note.knowable.has(pair_of(note.turn)))

  match note.verdict {
    :remembered(_) => :remembered
    :first_try => if note.knowable.has(pair_of(note.turn)) { :worked_out } else { :lucky }
    :unlucky => :unlucky
    :forgot_partner(_) => :forgot_partner
    :asked_again(_) => :asked_again
    :not_judged => :winnies
  }
}

pub fn remark(note: Note, people: [Person]) -> Text? {
  (first, second) = (people[note.turn.first.guest].label, people[note.turn.second.guest].label)
  match note.verdict {
    :remembered(chat) if chat.chair != note.turn.second.chair =>
      "You'd heard {second} on turn {chat.turn}, and a change of tables didn't fool you."
    :remembered(chat) =>
      "You'd heard {second} on turn {chat.turn}, and you remembered. Quite right."
    :first_try if mark(note) == :worked_out =>
      "You hadn't met {second}, but there was nobody else it could be."
    :first_try => "You had never spoken to {second}. That was pure luck, and I don't begrudge it."
    :unlucky =>
      "You hadn't met {second} yet, nor {first}'s partner. That's no fault of yours, dear."
    :forgot_partner(chat) =>
      "{first} needed {people[chat.guest].label}, {evidence(chat)}.{excuse(note, chat, people)}"
    :asked_again(chat) =>
      "You went back to {second}, {evidence(chat)}. That was never going to suit {first}."
    :not_judged => none
  }
}

fn evidence(chat: Chat) -> Text {
  "who offered {chat.card.offer.name} and hoped for {chat.card.wish.name} on turn {chat.turn}"
}

// Says why the player may have gone astray, if there's a likely reason.
fn excuse(note: Note, partner: Chat, people: [Person]) -> Text {
  if note.turn.second.chair == partner.chair {
    return " You had the right chair, but {people[partner.guest].label} had moved."
  }

  if note.was_tempted {
    " {people[note.turn.second.guest].label} was only half right."
  } else {
    ""
  }
}
