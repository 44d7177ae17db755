// Steps through the evening, with the aunt's remark on each turn.
import icons { Icon }
import ../art/figure { Portrait }
import ../art/people { Person }
import ../occasions { aunt_at }
import ../room/floor_plan { FloorPlan }
import ../rules/evening { Evening }
import ../rules/review { Note }
import ../viewport
import ./flashback { Flashback }
import ./remarks { mark, remark }
import ./scarf { Scarf }

pub view TurnByTurn(evening: Evening, people: [Person], notes: [Note]) {
  var selected: Size = notes.find_where(note => note.verdict.is_forgetting()) else 0
  live plan = FloorPlan.suiting(evening.occasion.party, viewport.shape)
  live knowable = notes.count(note => not note.knowable.is_empty())

  <section>
    <h2>"Turn by turn"</h2>
    <p class="lead">
      "She knitted a stripe for each turn. A match was knowable on {@knowable} of {if evening.occasion.has_rival { "yours" } else { "them" }}."
    </p>
    <Scarf notes={notes} selected={edit @selected}/>
    <div class="replay">
      <div class="commentary">
        <nav aria-label="Replay">
          <button
            class="icon"
            aria-label="Previous turn"
            disabled={@selected == 0}
            on.click={@selected -= 1}
          >
            <Icon name={icons.chevron_left}/>
          </button>
          <h3>"Turn {@selected + 1} of {notes.size}"</h3>
          <button
            class="icon"
            aria-label="Next turn"
            disabled={@selected + 1 == notes.size}
            on.click={@selected += 1}
          >
            <Icon name={icons.chevron_right}/>
          </button>
        </nav>
        <Commentary note={notes[@selected]} people={people} aunt={aunt_at(evening.occasion.party)}/>
      </div>
      <figure>
        <div class="window" style.aspect-ratio={@plan.width() / @plan.height()}>
          <Flashback
            plan={@plan}
            has_rival={evening.occasion.has_rival}
            people={people}
            earlier={evening.turns[..@selected]}
            note={notes[@selected]}
            chairs={evening.seatings[@selected]}
          />
        </div>
        <figcaption>
          "All that you'd been shown when {if notes[@selected].turn.by == :you { "you made your" } else { "Winnie made her" }} second pick: offers on the left, and wishes on the right."
        </figcaption>
      </figure>
    </div>
  </section>
}

view Commentary(note: Note, people: [Person], aunt: Person) {
  <div class="note" role="status">
    <p class="mark {mark(note).wool}" class.verdict={note.turn.by == :you}>
      <Icon name={mark(note).icon}/>{mark(note).label}
    </p>
    <p class="picks">
      "{if note.turn.by == :you { "You" } else { "Winnie" }} introduced {people[note.turn.first.guest].label} to {people[note.turn.second.guest].label}."
    </p>
    if remark(note, people) is some(words) {
      <div class="speech">
        <Portrait person={aunt} mood={if note.turn.is_match() { :delighted } else { :calm }}/>
        <p class="remark">{words}</p>
      </div>
    }
    if note.turn.by == :winnie {
      <p class="outcome">
        if note.turn.is_match() { "They were a match." } else { "They weren't a match." }
      </p>
    } else if note.knowable.is_empty() {
      <p class="nothing">"No match was knowable yet."</p>
    } else {
      <ul class="knowable">
        for at, pair in note.knowable key at {
          <li>"Knowable: {people[pair.one].label} and {people[pair.other].label}"</li>
        }
      </ul>
    }
  </div>
}
