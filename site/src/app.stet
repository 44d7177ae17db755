import ./art/people { cast }
import ./occasions { aunt_at }
import ./room/floor_plan { FloorPlan }
import ./room/knitting { KnittingAunt }
import ./room/room { GuestFigure, Room, Spot }
import ./rules/party { Party }
import ./viewport

view Page(party: Party = :tea) at "/" {
  live plan = FloorPlan { party, shape: viewport.shape }

  <main class="garden at-{party.name}">
    <Room plan={@plan}>
      <KnittingAunt aunt={aunt_at(party)} rows={0}/>
      for chair, person in cast(party.guest_count(), 1) key chair {
        <Spot at={@plan.chair(chair)}>
          <GuestFigure person={person} pose={:seated} mood={:calm}/>
        </Spot>
      }
    </Room>
  </main>
}
