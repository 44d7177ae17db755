// The player's visit to one party: the evening's state, and the timing of what they see.
import ../art/people { cast }
import ../rules/diary { Entry }
import ../rules/evening { Evening, Step }
import ../rules/occasion { Occasion }
import ../rules/party { Guest }
import ../rules/standing { score }
import ../rules/turns { Turn }
import ../saved
import ./chimes
import ./clock { frame_time, step_due }
import ./pace { standing_time, walking_time }
import ./skipping { does_skip_last, is_left_out }
import ./table_mover { table_mover }
import ./tunes { tune }

// An introduction can't be cut shorter than this, so a double click doesn't hide it unseen.
const shortest_look = 500ms

pub helper visit(occasion: Occasion) {
  live saved_steps = saved.diary.steps(occasion)
  var steps = @saved_steps
  pub var evening = Evening.after(occasion, @steps)
  pub var is_paused = false
  pub live people = cast(occasion.party.guest_count(), occasion.seed)

  // How long the present phase has been in view.
  var watched = 0s

  live duration = pace.duration(@evening, saved.settings.is_unhurried)
  pub live whose_turn = pace.whose_turn(@evening, @watched)

  // The turns that had been taken when "Skip to my turn" was last pressed.
  var pressed_after: List<Turn>? = none
  pub live can_skip = skipping.can_skip(@evening)
  pub live is_skipping = @pressed_after is some(turns) and does_skip_last(@evening, turns)

  // These two run between 0 and 1.
  pub live time_left = @duration.map(whole => 1.0 - share(@watched, whole))
  pub live walked = share(@watched - standing_time, walking_time)

  live tables = table_mover(occasion.party, @evening.is_in_play())
  pub live plan = @tables.plan
  pub live are_tables_moving = @tables.are_moving

  // Time is counted in frames, which a hidden tab doesn't get, so nothing happens unseen.
  task keep_time {
    run while not @is_paused
      and (@are_tables_moving
        or @evening.phase is :introduced(_) | :swapping(_)
        or @duration is not none)

    var last_frame = await Window.next_frame()
    loop {
      now = await Window.next_frame()
      frame = frame_time(now - last_frame)
      last_frame = now
      if @are_tables_moving {
        @tables.move(frame)
        continue
      }

      @watched += frame

      // A skip takes several steps in one frame, so that those in between are never drawn.
      while step_due(@evening, @watched, saved.settings.is_unhurried, @is_skipping) is some(step) {
        advance(step)
      }
    }
  }

  // Every tab at this party shows the same evening. One that stayed behind would have its guests in
  // chairs that the player has since watched them leave.
  task follow_other_tabs {
    restart on @saved_steps

    if @steps.starts_with(@saved_steps) { return }
    @steps = @saved_steps
    @evening = Evening.after(occasion, @steps)
    @watched = 0s
  }

  pub fn set_paused(is_on: Bool) { @is_paused = is_on }

  // A pick during an introduction ends it, and starts the next turn unless a swap comes first, or
  // the turn passes to Winnie.
  pub fn pick(guest: Guest) {
    if @are_tables_moving or @whose_turn == :winnie or not @evening.is_single(guest) { return }
    if @watched >= shortest_look { advance(:move_on) }
    if @evening.picker() == :you { advance(:chat(guest)) }
  }

  // The clock does the skipping, so a skip waits for whatever the clock does.
  pub fn skip() {
    if @can_skip and not @is_paused { @pressed_after = @evening.turns }
  }

  fn advance(step: Step) {
    if not @evening.advance(step) { return }
    @watched = 0s
    @steps.push(step)

    // Another step follows in this frame, and only the last is saved and heard.
    if is_left_out(@evening, @is_skipping) { return }
    Occasion { party, seed, has_rival } = occasion
    saved.write(Entry { party, seed, has_rival, steps: @steps, score: score(@evening) })
    if not saved.settings.is_muted { chimes.play(tune(@evening.phase)) }
  }
}

fn share(part: Duration, whole: Duration) -> F64 {
  (F64(part.ms()) / F64(whole.ms())).clamp(0.0, 1.0)
}
