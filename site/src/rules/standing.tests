import format { Flat }
import ./diary { Entry }
import ./evening { Step }

// At the tea with seed 1, the couples are 0 and 2, 1 and 3, 4 and 6, and 5 and 7.
fn turn(first: Size, second: Size) -> List<Step> { [:chat(first), :chat(second), :move_on] }

// Its standing, and how many couples it has.
fn standing_after(steps: List<Step>, score: Score? = none) -> (Standing, Int) {
  var diary = Diary()
  diary.write(Entry { occasion: Flat(Occasion { party: :tea, seed: 1 }), steps, score })
  line = list_evenings(diary)[0]
  (line.standing, line.couples.total())
}

test "an evening is finished once its last couple has gone to dance, and no sooner" {
  steps = turn(0, 2) + turn(1, 3) + turn(4, 6) + turn(5, 7)
  expect standing_after(steps[..1]) == (:unfinished(0), 0)
  expect standing_after(steps[..11]) == (:unfinished(4), 4)
  expect standing_after(steps) == (:finished(Score { forgotten: 0, turns: 4 }), 4)
}

test "a line goes by the steps that the rules accept, and not by the score that was saved" {
  steps = turn(0, 1) + [Step.sit_down, :chat(99)] + turn(0, 2)
  expect standing_after(steps, score: Score { forgotten: 3, turns: 9 }) == (:unfinished(2), 1)
}

test "a contest is restored with Winnie's turns as hers" {
  var diary = Diary()
  steps =
    turn(0, 1) + turn(2, 0) + turn(3, 1) + turn(4, 5) + [Step.sit_down] + turn(6, 4) + turn(5, 7)
  diary.write(Entry {
    occasion: Flat(Occasion { party: :tea, seed: 1, has_rival: true }),
    steps,
    score: none,
  })

  line = list_evenings(diary)[0]
  expect line.standing == :finished(Score { forgotten: 0, turns: 6 })
  expect line.couples == Couples { yours: 2, winnies: 2 }
}
