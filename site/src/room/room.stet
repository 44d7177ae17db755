// The garden, scaled to fit the space that it's given, and the people in it.
import ../art/figure { Figure, Mood }
import ../art/people { Person }
import ./floor_plan { FloorPlan, Point }
import ./scenery { Scenery }

pub view Room(plan: FloorPlan, children: view()) {
  <div
    class="stage"
    style.--width={plan.width()}
    style.--height={plan.height()}
    style.--chair-gap={plan.chair_gap()}
  >
    <div class="room">
      <Scenery plan={plan}/>
      children()
    </div>
  </div>
}

// Puts its children at a point of the floor plan.
pub view Spot(at: Point, children: view(), ...div) {
  <div class="spot" style.--x={at.x} style.--y={at.y} ...>children()</div>
}

pub type Pose = seated | walking | dancing

pub view GuestFigure(person: Person, pose: Pose, mood: Mood) {
  <span class="guest {pose.name} {mood.name}">
    <span class="above-table"><Figure person={person} mood={mood}/></span>
    <span class="place-card">{person.label}</span>
  </span>
}
