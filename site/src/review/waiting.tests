import test_tabs { BrowserTab, css }
import ../helpers { muddled_tea, open_review }

with test_tabs

test "each couple says when it became knowable, and when it was matched" {
  tab = open_review(muddled_tea)
  expect tab.texts(css(".couple h3"))
    == ["Lola and Hugo", "Parisa and Femi", "Elsa and Quinn", "Otto and Ada"]
  expect tab.texts(css(".wait")) == [
    "Found by luck on turn 8",
    "Matched at once, on turn 9",
    "Knowable on turn 3, matched on 10",
    "Knowable on turn 3, matched on 11",
  ]
}

// The first and last turns that a part of Elsa and Quinn's lane is drawn over.
fn turns_under(tab: BrowserTab, part: Str) -> (Int, Int) {
  lane = tab.bounding_box(css(".couple:nth-child(3) .lane"))
  box = tab.bounding_box(css(".couple:nth-child(3) {part}"))
  turn_width = lane.width / 11.0
  (left, right) = (box.x + 1.0 - lane.x, box.x + box.width - 1.0 - lane.x)
  (
    (left / turn_width).ceil().to_int_clamped(0, 99),
    (right / turn_width).ceil().to_int_clamped(0, 99),
  )
}

test "a lane draws its chats, its wait and its match on the right turns" {
  set_time_limit(120s)
  tab = open_review(muddled_tea)
  expect turns_under(tab, ".band") == (3, 10) and turns_under(tab, ".heart svg") == (10, 10)
  expect [1, 2, 3, 4].map(n => turns_under(tab, ":nth-child({n} of .upper)").0) == [1, 4, 6, 7]
  expect [1, 2, 3].map(n => turns_under(tab, ":nth-child({n} of .lower)").0) == [2, 3, 5]
  expect tab.count(css(".couple:nth-child(3) .dot")) == 7 and tab.count(css(".band")) == 3
}
