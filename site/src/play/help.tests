import test_tabs { BrowserTab, css, role, wait }
import ../helpers {
  introduce, is_within, muddled_tea, open_contest, open_tea, place, play, switch_off_clock,
}

with test_tabs

test "a swap doesn't go on behind the help" {
  tab = open_tea()
  play(tab, muddled_tea[..3])
  introduce(tab, "Parisa", "Elsa")
  wait(5500ms)
  tab.click("Help and settings")
  midway = place(tab, "Elsa").x
  wait(1m)
  tab.press("escape")
  expect place(tab, "Elsa").x == midway and tab.count(css(".walking")) == 2
  wait(3s)
  expect tab.count(css(".walking")) == 0
}

test "an unhurried player's pictures stay until the next pick, even after a reload" {
  tab = open_tea()
  switch_off_clock(tab)
  tab.reload()
  introduce(tab, "Elsa", "Otto")
  wait(1m)
  expect tab.count(css(".bubble")) == 2 and tab.count(css(".time-left")) == 0
  introduce(tab, "Quinn", "Elsa")
  wait(2s)
  expect tab.count(css(".dancing")) == 2
}

test "a guest's initial starts a chat, but not from inside the help" {
  tab = open_tea()
  tab.click("Help and settings")
  tab.press("e")
  tab.press("escape")
  expect tab.count(css(".bubble")) == 0
  tab.reload()
  for key in ["z", "ctrl+o", "e", "q"] { tab.press(key) }
  expect tab.is_visible("A match! Elsa and Quinn are off to dance.")
}

test "the help explains the contest, at once if you're in one" {
  (contest, alone) = (open_contest(), open_tea())
  for tab in [contest, alone] { tab.click("Help and settings") }
  expect not alone.screen().contains("More couples wins")
  alone.click("Taking on Cousin Winnie")
  for tab in [contest, alone] {
    expect tab.screen().contains("More couples wins")
    expect tab.screen().contains("press “Skip to my turn”, or the S key")
  }
}

// The help scrolls, so part of it may be drawn beyond its edge.
fn is_in_sight(tab: BrowserTab, target: Str) -> Bool {
  is_within(tab.bounding_box(target), tab.bounding_box(css("dialog")))
}

fn is_at_its_start(tab: BrowserTab) -> Bool {
  ["How to play", "Chat with two guests"].all(title => is_in_sight(tab, role(:heading, title)))
}

test "the help opens at its title, even after it has been read to the end" {
  set_time_limit(5m)
  (width, height, has_rival) =
    each((375, 667, true), (667, 375, true), (1366, 650, true), (320, 568, false))

  tab = if has_rival { open_contest() } else { open_tea() }
  tab.resize(width, height)
  for _ in 0..2 {
    tab.click("Help and settings")
    expect is_at_its_start(tab)
    tab.scroll_by(css("dialog"), 0.0, 2000.0)
    expect is_in_sight(tab, "Back to the party") and not is_at_its_start(tab)
    tab.click("Back to the party")
  }
}

test "in any window, the help opens at its start, and the keys can reach its end and close it" {
  set_time_limit(5m)
  tab = if each(true, false) { open_contest() } else { open_tea() }
  width = each(320, 412, 667, 1366)
  for height in 270..=1110 by 120 {
    tab.resize(width, height)
    tab.press_in("Help and settings", "enter")
    expect is_at_its_start(tab)
    for _ in 0..3 { tab.press("tab") }
    expect is_in_sight(tab, "Back to the party")
    tab.press("enter")
    expect tab.count(css("dialog")) == 0 and tab.is_focused("Help and settings")
  }
}

test "a finger can reach the end of the help, and close it" {
  set_time_limit(5m)
  (tab, help) = (open_contest(), css("dialog"))
  tab.resize(375, 667)
  tab.tap("Help and settings")
  expect is_at_its_start(tab) and not is_in_sight(tab, "Back to the party")
  tab.finger_down(help, 12.0, 600.0)
  tab.finger_move(help, 12.0, 20.0)
  tab.finger_up()
  expect is_in_sight(tab, "Back to the party")
  tab.tap("Back to the party")
  expect tab.count(help) == 0
}
