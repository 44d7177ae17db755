// The near matches that the player went back to.
import ../art/figure { Portrait }
import ../art/people { Person }
import ../art/pictures { Picture }
import ../rules/review { Temptation }
import ../rules/turns { Turn }
import ../wording { how_often }

pub view Temptations(temptations: [Temptation], people: [Person]) {
  <section>
    <h2>"Near matches that tempted you"</h2>
    if temptations.is_empty() {
      <p class="lead">"None. You never went back to a guest who was only half right."</p>
    } else {
      <p class="lead">"Each time, you went back to a guest you'd heard, and only one wish fit."</p>
      <ul>
        for temptation in temptations {
          <li class="temptation"><NearMatch turns={temptation.turns} people={people}/></li>
        }
      </ul>
    }
  </section>
}

view NearMatch(turns: [Turn], people: [Person]) {
  (pleased, unmoved) = (turns.first() else return).pleased_first()
  (one, other) = (people[pleased.guest], people[unmoved.guest])

  <div class="faces">
    <Portrait person={one} mood={:delighted}/>
    <Portrait person={other} mood={:sheepish}/>
    <div class="names">
      <h3>"{one.label} and {other.label}"</h3>
      <p class="when">
        "{if turns.size == 1 { "Turn" } else { "Turns" }} {turns.map(turn => "{turn.first.turn}").join(", ")}"
      </p>
    </div>
    <strong>{how_often(turns.size)}</strong>
  </div>
  <p class="fits">
    <Picture thing={pleased.card.wish}/>
    "{one.label} hoped for {pleased.card.wish.name}, and {other.label} offered just that."
  </p>
  <p class="fails">
    <Picture thing={unmoved.card.wish}/>
    "But {other.label} hoped for {unmoved.card.wish.name}, and {one.label} offered {pleased.card.offer.name}."
  </p>
}
