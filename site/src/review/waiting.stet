// A chart with a lane for each couple, which shows how long their match was there to be made.
import icons { Icon }
import ../art/figure { Portrait }
import ../art/people { Person }
import ../rules/review { Courtship }
import ../rules/turns { Turn }

pub view Waiting(courtships: [Courtship], turns: [Turn], people: [Person], has_rival: Bool) {
  <section>
    <h2>"Who was kept waiting"</h2>
    <p class="lead">
      if has_rival {
        "Each dot is a chat. The gold runs from the first of your turns on which a match was knowable, until you or Winnie made it."
      } else {
        "Each dot is a chat. The gold runs from when a match was knowable until you made it."
      }
    </p>
    <ol style.--turns={turns.size}>
      for courtship in courtships {
        (one, other) = (people[courtship.pair.one], people[courtship.pair.other])
        <li class="couple">
          <div class="faces"><Portrait person={one}/><Portrait person={other}/></div>
          <div>
            <h3>"{one.label} and {other.label}"</h3>
            <p class="wait">
              {if has_rival { describe_contested(courtship) } else { describe(courtship) }}
            </p>
          </div>
          <Lane courtship={courtship} turns={turns} colors={(one.color, other.color)}/>
        </li>
      }
    </ol>
  </section>
}

view Lane(courtship: Courtship, turns: [Turn], colors: (Literal, Literal)) {
  <div class="lane" aria-hidden="true">
    if courtship.knowable_from is some(from) {
      <span class="band" style.grid-column="{from} / {courtship.matched_on + 1}"></span>
    }
    for at, turn in turns[..courtship.matched_on - 1] key at {
      if turn.involves(courtship.pair.one) {
        <span class="dot upper" style.grid-column={at + 1} style.--color={colors.0}></span>
      }
      if turn.involves(courtship.pair.other) {
        <span class="dot lower" style.grid-column={at + 1} style.--color={colors.1}></span>
      }
    }
    <span
      class="heart"
      class.winnies={courtship.by == :winnie}
      style.grid-column={courtship.matched_on}
    >
      <Icon name={icons.heart}/>
    </span>
  </div>
}

fn describe(courtship: Courtship) -> Text {
  from = courtship.knowable_from else return "Found by luck on turn {courtship.matched_on}"
  if from == courtship.matched_on { return "Matched at once, on turn {from}" }
  "Knowable on turn {from}, matched on {courtship.matched_on}"
}

fn describe_contested(courtship: Courtship) -> Text {
  turn = courtship.matched_on
  match (courtship.by, courtship.knowable_from) {
    (:winnie, none) => "Matched by Winnie on turn {turn}"
    (:winnie, some(from)) => "Knowable on turn {from}, matched by Winnie on {turn}"
    (:you, none) => "You found them by luck on turn {turn}"
    (:you, some(from)) if from == turn => "Matched by you at once, on turn {turn}"
    (:you, some(from)) => "Knowable on turn {from}, matched by you on {turn}"
  }
}
