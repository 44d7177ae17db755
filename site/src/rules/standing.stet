// How far an evening has come, and a line that says so for each one in the diary.
import ./contest { Couples, count_couples }
import ./diary { Diary, Score }
import ./evening { Evening }
import ./occasion { Occasion }
import ./review { tally, write_notes }

// An unfinished evening has no count of forgetting to show, since the aunt is silent until the end.
pub type Standing = unfinished(turns: Int) | finished(Score)

pub data Line { key occasion: Occasion, standing: Standing, couples: Couples }

// Each evening is restored as its address would restore it, so that a line can't disagree with what
// it leads to, whatever score was saved.
pub fn list_evenings(diary: Diary) -> List<Line> {
  // Every evening that's kept has a line, in the diary's order.
  claim result.size == diary.entries.size
  claim every at, line in result {
    evening = Evening.after(line.occasion, diary.steps(line.occasion))
    line.occasion == diary.entries[at].occasion.value
      and describes(line.standing, evening)
      and line.couples == count_couples(evening.turns)
      and line.couples.yours + line.couples.winnies == evening.turns.count(turn => turn.is_match())
  }

  diary.entries.map(entry => {
    occasion = entry.occasion.value
    evening = Evening.after(occasion, diary.steps(occasion))
    Line { occasion, standing: standing(evening), couples: count_couples(evening.turns) }
  })
}

spec fn describes(standing: Standing, evening: Evening) -> Bool {
  match standing {
    :unfinished(turns) => evening.phase != :over and turns == evening.turns.size
    :finished(result) => evening.phase == :over
      and result.turns == evening.turns.size
      and result.forgotten
        == write_notes(evening.turns, evening.occasion.party.guest_count())
          .count(note => note.verdict.is_forgetting())
  }
}

fn standing(evening: Evening) -> Standing {
  claim describes(result, evening)

  if score(evening) is some(final) { return :finished(final) }
  :unfinished(evening.turns.size)
}

pub fn score(evening: Evening) -> Score? {
  if evening.phase != :over { return none }
  notes = write_notes(evening.turns, evening.chairs.size)
  Score { forgotten: tally(notes).forgotten, turns: notes.size }
}
