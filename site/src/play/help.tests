import test_tabs { css, wait }
import ../helpers { across, introduce, muddled_tea, open_contest, open_tea, play }

with test_tabs

test "a swap doesn't go on behind the help" {
  tab = open_tea()
  play(tab, muddled_tea[..3])
  introduce(tab, "Parisa", "Elsa")
  wait(5500ms)
  tab.click("Help and settings")
  midway = across(tab, "Elsa")
  wait(1m)
  tab.press("escape")
  expect across(tab, "Elsa") == midway and tab.count(css(".walking")) == 2
  wait(3s)
  expect tab.count(css(".walking")) == 0
}

test "an unhurried player's pictures stay until the next pick, even after a reload" {
  tab = open_tea()
  tab.click("Help and settings")
  tab.click("Keep the pictures up until my next pick")
  tab.click("Back to the party")
  tab.reload()
  introduce(tab, "Elsa", "Otto")
  wait(1m)
  expect tab.count(css(".bubble")) == 2 and tab.count(css(".time-left")) == 0
  introduce(tab, "Quinn", "Elsa")
  wait(2s)
  expect tab.count(css(".dancing")) == 2
}

test "a guest's initial starts a chat, but not from inside the help" {
  tab = open_tea()
  tab.click("Help and settings")
  tab.press("e")
  tab.press("escape")
  expect tab.count(css(".bubble")) == 0
  tab.reload()
  for key in ["z", "ctrl+o", "e", "q"] { tab.press(key) }
  expect tab.is_visible("A match! Elsa and Quinn are off to dance.")
}

test "the help explains the contest, at once if you're in one" {
  (contest, alone) = (open_contest(), open_tea())
  for tab in [contest, alone] { tab.click("Help and settings") }
  expect not alone.screen().contains("More couples wins")
  alone.click("Taking on Cousin Winnie")
  for tab in [contest, alone] {
    expect tab.screen().contains("More couples wins")
    expect tab.screen().contains("press “Skip to my turn”, or the S key")
  }
}
