// The words under the garden. They say what's in view now, and never hint at an earlier chat.
import ../art/people { Person }
import ../rules/cards { Thing }
import ../rules/contest { count_couples }
import ../rules/evening { Evening }
import ../rules/turns { Chat, Player, Turn }
import ../wording { final_score }

pub data Caption { headline: Text, detail: Text }

pub fn caption(
  evening: Evening,
  people: [Person],
  are_tables_moving: Bool,
  is_unhurried: Bool,
) -> Caption {
  if are_tables_moving {
    return Caption {
      headline: "The tables are being moved.",
      detail: "Everyone keeps their chair.",
    }
  }

  match evening.phase {
    :mingling if evening.turns.is_empty() => Caption {
      headline: "Pick a guest to chat with.",
      detail: "Everyone offers one thing, and hopes for another.",
    }
    :mingling if evening.picker() == :winnie => Caption {
      headline: "Winnie is looking around.",
      detail: "You'll see whatever she's shown.",
    }
    :mingling => Caption { headline: "Who's next?", detail: "Pick a guest to chat with." }
    :chatting(chat) => Caption {
      headline: "“{boast(chat.card.offer)} {longing(chat.card.wish)}”",
      detail: match evening.picker() {
        :you => "{summary(chat, people)} Who would suit?"
        :winnie => "Winnie hears that {summary(chat, people)}"
      },
    }
    :introduced(turn) => Caption {
      headline: if is_unhurried and turn.by == :you and evening.picker() == :winnie {
        "{if turn.is_near_match() { "So close." } else { "No match." }} Winnie waits until you pick a guest."
      } else {
        outcome(turn, people)
      },
      detail: "{summary(turn.first, people)} {summary(turn.second, people)}",
    }
    :swapping(swap) => Caption {
      headline: "{people[swap.one].label} and {people[swap.other].label} are changing tables.",
      detail: "Keep your eye on them.",
    }
    :over => Caption {
      headline: "Everyone is dancing!",
      detail: if evening.occasion.has_rival {
        final_score(count_couples(evening.turns))
      } else {
        "That took {evening.turns.size} turns."
      },
    }
  }
}

fn outcome(turn: Turn, people: [Person]) -> Text {
  (first, second) = (people[turn.first.guest].label, people[turn.second.guest].label)
  (hit, miss, near_miss) = openings(turn.by)
  if turn.is_match() { return "{hit}{first} and {second} are off to dance." }
  if not turn.is_near_match() { return "{miss}{first} and {second} discuss the weather." }
  (pleased, unmoved) = turn.pleased_first()
  "{near_miss}{people[pleased.guest].label} is charmed, but {people[unmoved.guest].label} isn't."
}

// How the caption starts for a match, a miss and a near match.
table openings(by: Player) -> (Str, Str, Str) {
  :you    => ("A match! ", "", "So close. ")
  :winnie => ("Winnie scores! ", "Winnie misses. ", "So close, Winnie. ")
}

fn summary(chat: Chat, people: [Person]) -> Text {
  "{people[chat.guest].label} offers {chat.card.offer.name} and hopes for {chat.card.wish.name}."
}

table boast(offer: Thing) -> Str {
  :cake     => "I bake a wicked cake."
  :music    => "I play four instruments."
  :flowers  => "My tulips win prizes."
  :sailing  => "I have a little boat."
  :stories  => "I know a hundred stories."
  :tea      => "I brew a perfect pot."
  :stars    => "I can name every star."
  :painting => "I paint a fair portrait."
  :kittens  => "My cat has had kittens."
  :kites    => "I build my own kites."
}

table longing(wish: Thing) -> Str {
  :cake     => "If only someone baked."
  :music    => "I long to be serenaded."
  :flowers  => "Nobody brings me flowers."
  :sailing  => "I dream of the sea."
  :stories  => "I miss being read to."
  :tea      => "I'd kill for a cup of tea."
  :stars    => "I'd love to go stargazing."
  :painting => "I've never been painted."
  :kittens  => "All I lack is a kitten."
  :kites    => "I've never flown a kite."
}
