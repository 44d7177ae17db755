// Cousin Winnie, who stands beside the aunt's chair during a contest.
import ../art/figure { Figure, Mood }
import ./floor_plan
import ./room { Spot }

pub view Winnie(mood: Mood) {
  <Spot at={floor_plan.winnie} role="img" aria-label="Cousin Winnie">
    <div class="winnie"><Figure person={:winnie} mood={mood}/></div>
  </Spot>
}
