// The way back to each evening that the browser keeps.
import icons { Icon }
import ../art/figure { Portrait }
import ../occasions { address, aunt_at, review_address, title }
import ../rules/contest { Outcome }
import ../rules/standing { Line, list_evenings }
import ../saved
import ../wording { lapses }

pub view Evenings() {
  live lines = list_evenings(saved.diary)

  if not @lines.is_empty() {
    <section aria-labelledby="evenings">
      <h2 id="evenings">"Your evenings"</h2>
      <ol>
        for line in @lines { <EveningLine line={line}/> }
      </ol>
    </section>
  }
}

view EveningLine(line: Line) {
  live is_finished = line.standing is :finished(_)

  <li class="evening at-{line.occasion.party.name}">
    <a href={if @is_finished { review_address(line.occasion) } else { address(line.occasion) }}>
      <Portrait person={aunt_at(line.occasion.party)}/>
      <div>
        <h3>{title(line.occasion.party)}</h3>
        <p>
          {if line.occasion.has_rival { describe_contest(line) } else { describe(line) }}
        </p>
      </div>
      <Icon name={icons.chevron_right}/>
    </a>
  </li>
}

fn describe(line: Line) -> Text {
  match line.standing {
    :unfinished(turns) => "{turns.with_noun("turn", "turns")} with {line.couples.total()} of {line.occasion.party.guest_count() / 2} couples"
    :finished(score) => "{score.turns} turns, forgot {lapses(score.forgotten)}"
  }
}

fn describe_contest(line: Line) -> Text {
  (yours, winnies) = (line.couples.yours, line.couples.winnies)
  match line.standing {
    :unfinished(turns) => "{turns.with_noun("turn", "turns")}, {yours.with_noun("couple", "couples")} to Winnie's {winnies}"
    :finished(score) =>
      "{result(line.couples.outcome())}, {yours} to {winnies}, forgot {lapses(score.forgotten)}"
  }
}

table result(outcome: Outcome) -> Str {
  :won  => "Won against Winnie"
  :drew => "Drew with Winnie"
  :lost => "Lost to Winnie"
}
