fn begun(party: Party, seed: Int, has_rival: Bool = false) -> Entry {
  Entry { occasion: Flat(Occasion { party, seed, has_rival }), steps: [:chat(0)], score: none }
}

fn finished(forgotten: Int, turns: Int, has_rival: Bool = false) -> Entry {
  Entry { ..begun(:tea, turns, has_rival: has_rival), score: Score { forgotten, turns } }
}

test "the best evening has the least forgetting, and then the fewest turns" {
  var diary = Diary()
  for (forgotten, turns) in [(2, 6), (1, 9), (1, 8), (1, 10), (3, 5)] {
    diary.write(finished(forgotten, turns))
  }

  expect diary.best(:tea) == Score { forgotten: 1, turns: 8 }
  expect diary.best(:supper) is none
}

test "only the latest evening at a party is offered to carry on" {
  var diary = Diary()
  for entry in [begun(:tea, 1), begun(:tea, 2), begun(:supper, 3)] { diary.write(entry) }
  expect Party.all.map(party => diary.unfinished(party)?.seed) == [2, 3, none]
  diary.write(finished(0, 4))
  expect diary.unfinished(:tea) is none
}

test "the thirteenth evening pushes out the oldest, but not its score" {
  var diary = Diary()
  diary.write(finished(0, 4))
  for seed in 1..=11 { diary.write(begun(:supper, seed)) }
  diary.write(begun(:supper, 11))
  expect diary.steps(finished(0, 4).occasion.value) == [:chat(0)]
  diary.write(begun(:supper, 12))
  expect diary.steps(finished(0, 4).occasion.value) == [] and diary.best(:tea) is not none
}

test "a contest has a place of its own beside the same seed played alone, and sets no best" {
  var diary = Diary()
  (alone, contest) =
    (begun(:tea, 4), Entry { ..finished(0, 4, has_rival: true), steps: [:chat(1)] })
  for entry in [alone, contest] { diary.write(entry) }
  expect diary.entries == [contest, alone] and diary.best(:tea) is none
  expect diary.steps(alone.occasion.value) == [:chat(0)]
}

test "the latest evening at a party is the one to carry on, whichever kind it is" {
  var diary = Diary()
  (alone, contest) = (begun(:tea, 1), begun(:tea, 1, has_rival: true))
  for entry in [alone, contest, alone] {
    diary.write(entry)
    expect diary.unfinished(:tea) == entry.occasion.value
  }

  diary.write(finished(0, 4, has_rival: true))
  expect diary.unfinished(:tea) is none
}
