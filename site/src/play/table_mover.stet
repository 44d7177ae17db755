// Where the tables are during a visit, which may lag behind the window's shape.
import ../room/floor_plan { FloorPlan, is_rearranged }
import ../rules/party { Party }
import ../viewport
import ./moving { move_tables }

pub helper table_mover(party: Party, is_in_play: Bool) {
  live goal = FloorPlan.suiting(party, viewport.shape)
  pub var plan = @goal
  pub live are_moving = @plan != @goal

  // There's no need to show a move if nobody changes rows, or there are no places to remember.
  task rearrange_at_once {
    run while not (is_rearranged(party) and is_in_play)
    restart on @goal

    @plan = @goal
  }

  pub fn move(watched: Duration) { @plan = move_tables(@plan, viewport.shape, watched) }
}
