test "her opinion falls with forgetting, and not with bad luck" (unlucky: u8) {
  openings = [0, 2, 3, 8, 9].map(
    forgotten => Text(opinion(Tally { matches: 4, unlucky, forgotten }).first_bytes(8))
  )
  expect openings == ["You didn", "Very nea", "You have", "You have", "Well, th"]
}

test "she owns up when the player was as quick, or quicker" {
  expect comparison(6, 6).ends_with("she'd have taken 6 too.")
  expect comparison(5, 6).ends_with("taken 6, so your guesses were luckier than hers.")
}
