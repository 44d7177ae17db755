test "her opinion falls with forgetting, and not with bad luck" (unlucky: u8) {
  openings = [0, 2, 3, 8, 9].map(
    forgotten => Text(opinion(Tally { matches: 4, unlucky, forgotten }, 4).first_bytes(8))
  )
  expect openings == ["You didn", "Very nea", "You have", "You have", "Well, th"]
}

test "she owns up when the player was as quick, or quicker" {
  expect comparison(6, 6).ends_with("she'd have taken 6 too.")
  expect comparison(5, 6).ends_with("taken 6, so your guesses were luckier than hers.")
}

test "nor does it fall with the couples that Winnie took" {
  tally = Tally { matches: each(0..=4), unlucky: 1, forgotten: 1 }
  expect opinion(tally, 4).starts_with("Very nearly perfect")
}

test "she blames luck only for a loss with nothing let slip and nothing forgotten" {
  (yours, slipped, forgotten) = (each(0..=4), each(0, 1), each(0, 1))
  words = slips(
    slipped,
    Couples { yours, winnies: 4 - yours },
    Tally { matches: yours, unlucky: 1, forgotten },
  )
  expect words.contains("luck") == (yours < 2 and slipped == 0 and forgotten == 0)
}
