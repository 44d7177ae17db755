// The top of the review: what the aunt thought of the evening, and her figures.
import ../art/figure { Mood, Portrait }
import ../art/people { Person }
import ../rules/review { Tally }

pub view Summary(aunt: Person, tally: Tally, par: Int) {
  live turns = tally.matches + tally.unlucky + tally.forgotten

  <header>
    <div class="aunt">
      <Portrait person={aunt} mood={if tally.forgotten == 0 { Mood.delighted } else { Mood.calm }}/>
    </div>
    <div>
      <h1 id="review" tabindex="-1">"{aunt.label} puts down her knitting"</h1>
      <p class="opinion">"“{opinion(tally)}”"</p>
      <p class="comparison">{comparison(@turns, par)}</p>
    </div>
  </header>
  <dl>
    <div class="match"><dt>"Matches"</dt><dd>{tally.matches}</dd></div>
    <div class="unlucky"><dt>"Bad luck"</dt><dd>{tally.unlucky}</dd></div>
    <div class="forgetting"><dt>"Forgetting"</dt><dd>{tally.forgotten}</dd></div>
  </dl>
}

// Only forgetting lowers her opinion. Bad luck never does.
fn opinion(tally: Tally) -> Str {
  if tally.forgotten == 0 { return "You didn't forget a thing. You'll make a fine aunt." }
  if tally.forgotten * 2 <= tally.matches { return "Very nearly perfect, dear. I did say nearly." }
  if tally.forgotten <= tally.matches * 2 {
    return "You have a kind heart, and a memory like lace."
  }

  "Well, they all found each other in the end."
}

fn comparison(turns: Int, par: Int) -> Text {
  hers = "Meeting the guests in the same order, she'd have taken {par}"
  if turns == par { return "You took {turns} turns. {hers} too." }
  if turns < par {
    return "You took {turns} turns. {hers}, so your guesses were luckier than hers."
  }

  "You took {turns} turns. {hers}."
}
