// An evening as the browser keeps it: restored from the diary, saved there, and shared by all tabs.
import format { Flat }
import ../rules/diary { Entry }
import ../rules/evening { Evening, Step }
import ../rules/occasion { Occasion }
import ../rules/standing { score }
import ../saved

// `on.catch_up` hears that the evening has been replaced by the one that another tab saved.
pub helper kept_evening(occasion: Occasion, on.catch_up) {
  live saved_steps = saved.diary.steps(occasion)
  var steps = @saved_steps
  pub var evening = Evening.after(occasion, @steps)

  // Every tab at this party shows the same evening. One that stayed behind would have its guests in
  // chairs that the player has since watched them leave.
  task follow_other_tabs {
    restart on @saved_steps

    if @steps.starts_with(@saved_steps) { return }
    @steps = @saved_steps
    @evening = Evening.after(occasion, @steps)
    on.catch_up()
  }

  // Returns false if this isn't the moment for the step. It saves nothing.
  pub fn advance(step: Step) -> Bool {
    if not @evening.advance(step) { return false }
    @steps.push(step)
    true
  }

  pub fn save() {
    saved.write(Entry { occasion: Flat(occasion), steps: @steps, score: score(@evening) })
  }
}
