// The top of the review: what the aunt thought of the evening, and her figures.
import ../art/figure { Mood, Portrait }
import ../occasions { aunt_at }
import ../rules/contest { Couples, count_couples }
import ../rules/evening { Evening }
import ../rules/par { par }
import ../rules/review { Tally }
import ../wording { final_score }

pub view Summary(evening: Evening, tally: Tally, slipped: Int) {
  live aunt = aunt_at(evening.occasion.party)
  live couples = count_couples(evening.turns)

  <header>
    <div class="aunt">
      <Portrait
        person={@aunt}
        mood={if tally.forgotten == 0 { Mood.delighted } else { Mood.calm }}
      />
    </div>
    <div>
      <h1 id="review" tabindex="-1">
        if evening.occasion.has_rival { <span class="result">"{final_score(@couples)} "</span> }
        "{@aunt.label} puts down her knitting"
      </h1>
      <p class="opinion">"“{opinion(tally, @couples, slipped)}”"</p>
      <p class="comparison">
        if evening.occasion.has_rival {
          {slips(slipped, @couples, tally)}
        } else {
          {comparison(evening.turns.size, par(evening.turns))}
        }
      </p>
    </div>
  </header>
  <dl>
    <div class="match"><dt>"Matches"</dt><dd>{tally.matches}</dd></div>
    <div class="unlucky"><dt>"Bad luck"</dt><dd>{tally.unlucky}</dd></div>
    <div class="forgetting"><dt>"Forgetting"</dt><dd>{tally.forgotten}</dd></div>
  </dl>
}

// Bad luck never lowers her opinion, so forgetting is weighed against all of the party's couples,
// and not just those that Winnie left you. But a loss with a couple let slip isn't nearly perfect.
fn opinion(tally: Tally, couples: Couples, slipped: Int) -> Str {
  all_couples = couples.total()
  lost_with_a_slip = couples.outcome() == :lost and slipped > 0
  if tally.forgotten == 0 { return "You didn't forget a thing. You'll make a fine aunt." }
  if tally.forgotten * 2 <= all_couples and not lost_with_a_slip {
    return "Very nearly perfect, dear. I did say nearly."
  }

  if tally.forgotten <= all_couples * 2 { return "You have a kind heart, and a memory like lace." }

  "Well, they all found each other in the end."
}

// Nobody is quicker than she is, for the reason that's given beside `par`.
fn comparison(turns: Int, par: Int) -> Text {
  hers = "Meeting the guests in the same order, she'd have taken {par}"
  "You took {turns} turns. {hers}{if turns == par { " too" } else { "" }}."
}

fn slips(slipped: Int, couples: Couples, tally: Tally) -> Text {
  if couples.winnies == 0 { return "Winnie made no couples, so you let none slip." }
  if slipped > 0 { return "You let {slipped} of Winnie's couples slip." }
  if couples.outcome() == :lost and tally.forgotten == 0 {
    return "You let none of Winnie's couples slip. It was only luck that beat you."
  }

  "You let none of Winnie's couples slip."
}
