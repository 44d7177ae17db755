// How her opinion of a tea begins, on each side of each of its steps in forgetting.
fn openings(yours: Int, slipped: Int, unlucky: Int) -> List<Text> {
  couples = Couples { yours, winnies: 4 - yours }
  [0, 1, 2, 3, 8, 9].map(forgotten => {
    Text(opinion(Tally { matches: yours, unlucky, forgotten }, couples, slipped).first_bytes(8))
  })
}

const usual_openings: List<Text> = [
  "You didn", "Very nea", "Very nea", "You have", "You have", "Well, th",
]

test "her opinion falls with forgetting, and not with bad luck" (unlucky: u8) {
  expect openings(4, 0, unlucky) == usual_openings
}

test "she owns up when the player was as quick" {
  expect comparison(6, 6).ends_with("she'd have taken 6 too.")
}

test "nor does it fall with the couples that Winnie took" {
  expect openings(each(0..=4), 0, 1) == usual_openings
}

test "a couple let slip takes away only her second opinion, and only after a loss" {
  expect openings(each(2, 3), 1, 1) == usual_openings
  expect openings(each(0, 1), each(1, 3), 1)
    == ["You didn", "You have", "You have", "You have", "You have", "Well, th"]
}

test "she blames luck only for a loss with nothing let slip and nothing forgotten" {
  (yours, slipped, forgotten) = (each(0..=4), each(0, 1), each(0, 1))
  words = slips(
    slipped,
    Couples { yours, winnies: 4 - yours },
    Tally { matches: yours, unlucky: 1, forgotten },
  )
  expect words.contains("luck") == (yours < 2 and slipped == 0 and forgotten == 0)
}
