// The player's visit to one party. It turns their picks, and the time that they watch, into steps.
import ../art/people { cast }
import ../rules/evening { Step }
import ../rules/occasion { Occasion }
import ../rules/party { Guest }
import ../rules/turns { Turn }
import ../saved
import ./chimes
import ./clock { step_due }
import ./frames { frame_counter }
import ./keeping { kept_evening }
import ./pace { standing_time, walking_time }
import ./skipping { does_skip_last, is_left_out }
import ./table_mover { table_mover }

// An introduction can't be cut shorter than this, so a double click doesn't hide it unseen.
const shortest_look = 500ms

pub helper visit(occasion: Occasion) {
  // How long the present phase has been in view.
  var watched = 0s
  pub var is_paused = false

  live kept = kept_evening(occasion, on.catch_up: @watched = 0s)
  pub live evening = @kept.evening
  pub live people = cast(occasion.party.guest_count(), occasion.seed)

  live tables = table_mover(occasion.party, @evening.is_in_play())
  pub live plan = @tables.plan
  pub live are_tables_moving = @tables.are_moving

  live duration = pace.duration(@evening, saved.settings.is_unhurried)
  pub live whose_turn = pace.whose_turn(@evening, @watched)

  // These two run between 0 and 1.
  pub live time_left = @duration.map(whole => 1.0 - share(@watched, whole))
  pub live walked = share(@watched - standing_time, walking_time)

  // The turns that had been taken when "Skip to my turn" was last pressed.
  var pressed_after: List<Turn>? = none
  pub live can_skip = skipping.can_skip(@evening)
  pub live is_skipping = @pressed_after is some(turns) and does_skip_last(@evening, turns)

  live does_time_count =
    @are_tables_moving or @evening.phase is :introduced(_) | :swapping(_) or @duration is not none

  live frames = frame_counter(@does_time_count and not @is_paused, on.frame: pass_time(value))

  pub fn set_paused(is_on: Bool) { @is_paused = is_on }

  // A pick during an introduction ends it, and starts the next turn unless a swap comes first, or
  // the turn passes to Winnie.
  pub fn pick(guest: Guest) {
    if @are_tables_moving or @whose_turn == :winnie or not @evening.is_single(guest) { return }
    if @watched >= shortest_look { advance(:move_on) }
    if @evening.picker() == :you { advance(:chat(guest)) }
  }

  // The clock does the skipping, so a skip waits for whatever the clock does.
  pub fn skip() {
    if @can_skip and not @is_paused { @pressed_after = @evening.turns }
  }

  // The evening waits while the tables are moved.
  fn pass_time(frame: Duration) {
    if @are_tables_moving { return @tables.move(frame) }
    @watched += frame

    // A skip takes several steps in one frame, so that those in between are never drawn.
    while step_due(@evening, @watched, saved.settings.is_unhurried, @is_skipping) is some(step) {
      advance(step)
    }
  }

  fn advance(step: Step) {
    if not @kept.advance(step) { return }
    @watched = 0s

    // Another step follows in this frame, and only the last is saved and heard.
    if is_left_out(@evening, @is_skipping) { return }
    @kept.save()
    chimes.announce(@evening.phase)
  }
}

fn share(part: Duration, whole: Duration) -> F64 {
  (F64(part.ms()) / F64(whole.ms())).clamp(0.0, 1.0)
}
