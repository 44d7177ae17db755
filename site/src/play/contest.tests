import test_tabs { BrowserTab, css, role, wait }
import ../helpers { headline, introduce, open_contest, open_muted, seating }

with test_tabs

fn board(tab: BrowserTab) -> Text { tab.texts(css(".scoreboard :is(span, strong)")).join(", ") }

test "a contest has the same guests, with Winnie and the scores, and other evenings don't" {
  party = each("tea", "supper", "wedding")
  (contest, alone) = (open_contest(party: party), open_muted("/?party={party}&seed=1"))
  expect seating(contest) == seating(alone)
  expect contest.is_visible(role(:img, "Cousin Winnie")) and alone.count(css(".winnie")) == 0
  expect board(contest) == "You 0, Winnie 0, 0 turns, Your turn" and board(alone) == ""
}

test "the garden gives each couple to whoever introduced them, and says whose turn it is" {
  tab = open_contest()
  introduce(tab, "Elsa", "Otto")
  for (time, expected) in [
    (3s, "You 0, Winnie 0, 1 turn, Your turn"),
    (1500ms, "You 0, Winnie 0, 1 turn, Winnie's turn"),
    (3500ms, "You 0, Winnie 1, 2 turns, Winnie's turn"),
    (4500ms, "You 0, Winnie 2, 3 turns, Winnie's turn"),
    (5500ms, "You 0, Winnie 2, 4 turns, Winnie's turn"),
    (1500ms, "You 0, Winnie 2, 4 turns, Your turn"),
  ] {
    wait(time)
    expect board(tab) == expected
  }

  expect headline(tab) == "So close, Winnie. Lola is charmed, but Parisa isn't."
  wait(8s)
  introduce(tab, "Hugo", "Lola")
  expect board(tab) == "You 1, Winnie 2, 5 turns, Your turn"
  wait(2s)
  introduce(tab, "Parisa", "Femi")
  wait(2s)
  expect board(tab) == "You 2, Winnie 2, 6 turns, It's a draw"
  expect tab.is_visible("It's a draw, 2 to 2.")
}
