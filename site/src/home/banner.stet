// The title, over a party at which a match is just being made.
import ../art/figure { Mood }
import ../art/people { Person }
import ../room/bubble { Bubble }
import ../room/floor_plan { FloorPlan }
import ../room/knitting { KnittingAunt }
import ../room/room { GuestFigure, Room, Spot }
import ../rules/cards { Card }

const plan = FloorPlan.suiting(:tea, :wide)
const seated: [Person] = [:hugo, :nia, :otto, :cleo, :dev, :greta, :milo, :lola]
const baker = Card { offer: :cake, wish: :music }
const musician = Card { offer: :music, wish: :cake }

pub view Banner() {
  <header class="at-supper">
    <hgroup>
      <h1>"The Aunts Remember Everyone"</h1>
      <p>
        "Play matchmaker from memory. Afterward, an aunt will tell you what was bad luck, and what you forgot."
      </p>
    </hgroup>
    <div
      class="scene"
      role="img"
      aria-label="A match: Otto offers cake and hopes for music, and Cleo offers music and hopes for cake."
    >
      <Room plan={plan}>
        <KnittingAunt aunt={:aunt_vera} rows={20}/>
        for chair, person in seated key chair {
          <Spot at={plan.chair(chair)}>
            <GuestFigure
              person={person}
              pose={:seated}
              mood={if person is :otto | :cleo { Mood.delighted } else { Mood.calm }}
            />
            if person == :otto { <Bubble card={baker} reply={musician}/> }
            if person == :cleo { <Bubble card={musician} reply={baker}/> }
          </Spot>
        }
        for chair, person in [Person.kofi, Person.iris] key chair {
          <Spot at={plan.dancer(1, chair == 0)}>
            <GuestFigure person={person} pose={:dancing} mood={:delighted}/>
          </Spot>
        }
      </Room>
    </div>
  </header>
}
