// The player's visit to one party: the evening's state, and the timing of what they see.
import ../art/people { cast }
import ../rules/diary { Entry, Score }
import ../rules/evening { Evening, Step }
import ../rules/party { Guest, Party }
import ../rules/review { tally, write_notes }
import ../saved

const miss_shows_for = 4s
const match_shows_for = 1800ms

// An introduction can't be cut shorter than this, so a double click doesn't hide it unseen.
const shortest_look = 500ms

// Guests who swap stand for a moment, to catch the eye, before they set off.
const standing_time = 900ms
const walking_time = 2s

pub helper visit(party: Party, seed: Int) {
  var steps = saved.diary.steps(party, seed)
  pub var evening = Evening.after(party, seed, @steps)
  pub live people = cast(party.guest_count(), seed)

  // How long the present phase has been in view.
  var watched = 0s

  // How far along their way any guests who are swapping have come, from 0 to 1.
  pub live walked = (F64((@watched - standing_time).ms()) / F64(walking_time.ms())).clamp(0.0, 1.0)

  // Time is counted in frames, which a hidden tab doesn't get, so nothing happens unseen.
  task keep_time {
    run while @evening.phase is :introduced(_) | :swapping(_)

    var last_frame = await Window.next_frame()
    loop {
      now = await Window.next_frame()
      @watched += Duration.from_ms((now - last_frame).to_int_clamped(0, 100))
      last_frame = now
      match @evening.phase {
        :introduced(turn) if @watched >= shows_for(turn.is_match()) => advance(:move_on)
        :swapping(_) if @watched >= standing_time + walking_time => advance(:sit_down)
        else => {}
      }
    }
  }

  // A pick during an introduction ends it, and starts the next turn unless a swap comes first.
  pub fn pick(guest: Guest) {
    if @watched >= shortest_look { advance(:move_on) }
    advance(:chat(guest))
  }

  fn advance(step: Step) {
    if not @evening.advance(step) { return }
    @watched = 0s
    @steps.push(step)
    saved.write(Entry { party, seed, steps: @steps, score: score(@evening) })
  }
}

fn shows_for(is_match: Bool) -> Duration {
  if is_match { match_shows_for } else { miss_shows_for }
}

fn score(evening: Evening) -> Score? {
  if evening.phase != :over { return none }
  notes = write_notes(evening.turns, evening.chairs.size)
  Score { forgotten: tally(notes).forgotten, turns: notes.size }
}
