// The aunt's review of a finished evening.
import ../art/people { Person }
import ../rules/evening { Evening }
import ../rules/review { courtships, let_slip, tally, temptations, write_notes }
import ./summary { Summary }
import ./farewell { Farewell }
import ./near_matches { Temptations }
import ./turn_by_turn { TurnByTurn }
import ./waiting { Waiting }

pub view Review(evening: Evening, people: [Person]) {
  live notes = write_notes(evening.turns, people.size)

  <main class="review at-{evening.occasion.party.name}" on.mount={Window.focus("review")}>
    <div class="top">
      <Summary evening={evening} tally={tally(@notes)} slipped={let_slip(@notes)}/>
      <Farewell occasion={evening.occasion}/>
    </div>
    <TurnByTurn evening={evening} people={people} notes={@notes}/>
    <Temptations temptations={temptations(evening.turns)} people={people}/>
    <Waiting
      courtships={courtships(@notes)}
      turns={evening.turns}
      people={people}
      has_rival={evening.occasion.has_rival}
    />
  </main>
}
