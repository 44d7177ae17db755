// The garden on one turn, as the aunt remembers it. It shows only the cards that had been heard.
import ../art/figure { Mood }
import ../art/people { Person }
import ../art/pictures { Picture }
import ../occasions { aunt_at }
import ../room/floor_plan { FloorPlan, Point }
import ../room/knitting { KnittingAunt }
import ../room/rival { Winnie }
import ../room/room { GuestFigure, Room, Spot }
import ../rules/cards { Card }
import ../rules/knowable { known_cards }
import ../rules/party { Chair, Guest }
import ../rules/review { Note }
import ../rules/turns { Turn }

pub view Flashback(
  plan: FloorPlan,
  has_rival: Bool,
  people: [Person],
  earlier: [Turn],
  note: Note,
  chairs: [Chair],
) {
  live cards = known_cards(earlier, note.turn.first, people.size)

  <Room plan={plan}>
    // The threads come first, so that they pass behind every face and name.
    <svg class="threads" viewBox="0 0 {plan.width()} {plan.height()}" aria-hidden="true">
      for at, pair in note.knowable key at {
        <path d={thread(plan.chair(chairs[pair.one]), plan.chair(chairs[pair.other]))}/>
      }
    </svg>
    if has_rival { <Winnie mood={:calm}/> }
    <KnittingAunt aunt={aunt_at(plan.party)} rows={earlier.size}/>
    for guest, person in people key guest {
      dancing_at = plan.dancing_at(earlier, guest)
      <Spot
        at={dancing_at else plan.chair(chairs[guest])}
        class="recalled"
        data-guest={person.label}
      >
        if dancing_at is none {
          <SeatedGuest guest={guest} person={person} card={@cards[guest]} note={note}/>
        } else {
          <GuestFigure person={person} pose={:dancing} mood={:delighted}/>
        }
      </Spot>
    }
  </Room>
}

// An arch between the cards above two guests.
fn thread(from: Point, to: Point) -> Text {
  rise = 130.0 + (to.x - from.x).abs() / 10.0
  "M{from.x} {from.y - 80.0}C{from.x} {from.y - rise} {to.x} {to.y - rise} {to.x} {to.y - 80.0}"
}

// `card` is what was known of the guest when the turn's second pick was made.
view SeatedGuest(guest: Guest, person: Person, card: Card?, note: Note) {
  live is_picked = note.turn.involves(guest)
  live mood: Mood = if not @is_picked {
    :calm
  } else if note.turn.is_match() {
    :delighted
  } else {
    :sheepish
  }

  if note.knowable.any(pair => pair.has(guest)) { <div class="halo"></div> }
  <GuestFigure person={person} pose={:seated} mood={@mood}/>
  if card is some(known) {
    <div
      class="memory"
      class.picked={@is_picked}
      role="img"
      aria-label="{person.label} offers {known.offer.name} and hopes for {known.wish.name}"
    >
      <span class="offer"><Picture thing={known.offer}/></span>
      <span class="wish"><Picture thing={known.wish}/></span>
    </div>
  } else {
    <div
      class="memory unheard"
      class.picked={@is_picked}
      role="img"
      aria-label="{person.label} is a stranger"
    >
      "?"
    </div>
  }
  if @is_picked {
    <span class="order">
      if guest == note.turn.first.guest { "1st" } else { "2nd" }
    </span>
  }
}
