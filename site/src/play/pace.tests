import test_tabs { BrowserTab, css, wait }
import ../helpers { headline, introduce, open_contest, speakers, switch_off_clock }

with test_tabs

// To within a frame or two, of fifty in a second.
fn expect_change_after(time: Duration, tab: BrowserTab, from: Str, to: Str) {
  wait(time - 40ms)
  expect speakers(tab) == from
  wait(80ms)
  expect speakers(tab) == to
}

// Winnie is about to try Otto and Quinn.
fn open_after_your_miss() -> BrowserTab {
  tab = open_contest()
  tab.set_frame_rate(50)
  introduce(tab, "Elsa", "Lola")
  wait(1s)
  tab.click("Femi")
  tab
}

test "a pick that ends your miss starts no chat, and Winnie waits one second and then two" {
  tab = open_after_your_miss()
  expect speakers(tab) == "" and headline(tab) == "Winnie is looking around."
  expect_change_after(1s, tab, "", "Otto")
  expect tab.is_visible("Winnie hears that Otto offers stars and hopes for tea.")
  expect tab.attribute(css(".offer .picture"), "data-thing") == "stars"
  expect_change_after(1960ms, tab, "Otto", "Otto Quinn")
  expect headline(tab) == "So close, Winnie. Otto is charmed, but Quinn isn't."
  expect_change_after(3960ms, tab, "Otto Quinn", "")
  wait(1m)
  expect headline(tab) == "Who's next?" and tab.is_visible("2 turns")
}

// Otto and Quinn are her own picks, which the evening would take from anyone.
test "your picks are ignored until her miss has shown for two seconds" {
  name = each("Femi", "Otto", "Quinn")
  tab = open_after_your_miss()
  for (time, shown) in [(500ms, ""), (1500ms, "Otto"), (2s, "Otto Quinn"), (900ms, "Otto Quinn")] {
    wait(time)
    tab.click(name)
    tab.press(name.first_bytes(1).lower_ascii())
    expect speakers(tab) == shown
  }

  wait(each(200ms, 1100ms))
  tab.click(name)
  wait(1m)
  expect speakers(tab) == name and tab.is_visible("2 turns")
}

test "ending your miss by picking the guest whom she wants doesn't pick for her" {
  tab = open_contest()
  introduce(tab, "Elsa", "Lola")
  wait(1s)
  tab.double_click("Otto")
  expect speakers(tab) == ""
}

test "her match can't be cut short, and a pick during yours starts your next turn" {
  tab = open_contest()
  introduce(tab, "Lola", "Hugo")
  wait(1s)
  introduce(tab, "Elsa", "Otto")
  wait(8500ms)
  tab.click("Femi")
  expect headline(tab) == "Winnie scores! Quinn and Elsa are off to dance."
}

fn open_unhurried_at_her_first_chat() -> BrowserTab {
  tab = open_contest()
  switch_off_clock(tab)
  introduce(tab, "Elsa", "Lola")
  wait(1m)
  expect speakers(tab) == "Elsa Lola"
  expect headline(tab) == "No match. Winnie waits until you pick a guest."
  tab.set_frame_rate(50)
  tab.click("Femi")
  expect_change_after(1s, tab, "", "Otto")
  tab
}

test "with the clock off, she waits for your pick, and so do the pictures of her miss" {
  tab = open_unhurried_at_her_first_chat()
  wait(1m)
  expect headline(tab) == "So close, Winnie. Otto is charmed, but Quinn isn't."
  tab.click("Femi")
  expect speakers(tab) == "Femi"
}

test "she waits behind the help and in a hidden tab, and starts again after a reload" {
  tab = open_unhurried_at_her_first_chat()
  wait(1s)
  tab.click("Help and settings")
  wait(1m)
  tab.press("escape")
  expect speakers(tab) == "Otto"
  tab.hide()
  wait(1m)
  tab.show()
  expect speakers(tab) == "Otto"
  tab.reload()
  expect_change_after(2s, tab, "Otto", "Otto Quinn")
}

test "her wait stops while the tables are moved" {
  tab = open_unhurried_at_her_first_chat()
  tab.reload()
  wait(1s)
  tab.resize(375, 667)
  expect_change_after(2500ms, tab, "Otto", "Otto Quinn")
}
