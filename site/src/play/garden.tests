import test_tabs { BrowserTab, css, open_tab, wait }
import ../helpers { headline, introduce, open_tea, play, style_number }

with test_tabs

// The pictures in a guest's bubble, as "offer, wish".
fn bubble(tab: BrowserTab, name: Str) -> Text {
  offer = tab.attribute(css("[data-guest={name}] .offer .picture"), "data-thing") else "nothing"
  wish = tab.attribute(css("[data-guest={name}] .wish .picture"), "data-thing") else "nothing"
  "{offer}, {wish}"
}

test "each party seats all of its guests, and shows no card" {
  for (party, guests) in [("tea", 8), ("supper", 12), ("wedding", 18)] {
    tab = open_tab("/?party={party}&seed=1")
    expect tab.count(css(".seated")) == guests and tab.count(css(".picture")) == 0
  }
}

test "a chat shows the guest's offer and wish, and waits for the second pick" {
  tab = open_tea()
  tab.click("Elsa")
  wait(20s)
  expect bubble(tab, "Elsa") == "painting, tea" and tab.count(css(".bubble")) == 1
  expect tab.is_visible("Elsa offers painting and hopes for tea. Who would suit?")
  expect headline(tab) == "“I paint a fair portrait. I'd kill for a cup of tea.”"
}

test "a miss shows both cards for four seconds, and then leaves no trace of them" {
  tab = open_tea()
  introduce(tab, "Elsa", "Parisa")
  wait(3800ms)
  expect bubble(tab, "Elsa") == "painting, tea" and bubble(tab, "Parisa") == "music, stars"
  expect headline(tab) == "Elsa and Parisa discuss the weather."
  expect tab.is_visible(
    "Elsa offers painting and hopes for tea. Parisa offers music and hopes for stars."
  )
  expect tab.count(css(".answered")) == 0
  wait(500ms)
  expect tab.count(css(".picture")) == 0 and not tab.screen().contains("painting")
  expect tab.texts(css(".progress span")) == ["1 turn", "0 of 4 couples"]
}

test "a bar shrinks with the time that the pictures have left" {
  tab = open_tea()
  introduce(tab, "Elsa", "Parisa")
  wait(1s)
  expect 74.0 < style_number(tab, ".time-left", "width") < 80.0
}

test "a near match says whose wish was answered, whichever was picked first" {
  tab = open_tea()
  for (first, second) in [("Elsa", "Ada"), ("Ada", "Elsa")] {
    introduce(tab, first, second)
    expect headline(tab) == "So close. Elsa is charmed, but Ada isn't."
    expect tab.count(css("[data-guest=Elsa] .wish.answered")) == 1
    expect tab.count(css("[data-guest=Ada] .offer.answered")) == 1
    expect tab.count(css(".answered")) == 2 and tab.texts(css(".delighted")) == ["Elsa"]
    wait(5s)
  }
}

test "a couple goes off to dance, and can't be picked again" {
  tab = open_tea()
  introduce(tab, "Quinn", "Elsa")
  expect headline(tab) == "A match! Quinn and Elsa are off to dance."
  expect tab.count(css(".answered")) == 4 and tab.count(css(".dancing")) == 0
  wait(2s)
  expect tab.count(css(".dancing")) == 2 and tab.is_disabled("Elsa")
  expect tab.texts(css(".progress span")) == ["1 turn", "1 of 4 couples"]
  tab.press_in("Elsa", "enter")
  expect tab.count(css(".bubble")) == 0
}

test "a double click neither spends a turn nor hides the second card" {
  tab = open_tea()
  tab.double_click("Elsa")
  expect tab.count(css(".bubble")) == 1 and tab.is_visible("0 turns")
  tab.double_click("Otto")
  expect tab.count(css(".bubble")) == 2 and tab.is_visible("1 turn")
}

test "picking a guest while the bubbles show starts the next turn" {
  tab = open_tea()
  introduce(tab, "Elsa", "Otto")
  wait(1s)
  tab.click("Otto")
  wait(10s)
  expect tab.count(css(".bubble")) == 1 and bubble(tab, "Otto") == "stars, tea"
}

test "a dancer's initial doesn't take the pictures away" {
  tab = open_tea()
  play(tab, [("Elsa", "Quinn")])
  introduce(tab, "Otto", "Lola")
  wait(1s)
  tab.press("e")
  expect tab.count(css(".bubble")) == 2
}

test "in any phase, a key that picks no single guest changes nothing" {
  tab = open_tea()
  play(tab, [("Elsa", "Quinn"), ("Otto", "Lola")])

  // These end between turns, in a chat, on a miss, on a match, and on a miss before a swap.
  picks: [Str] =
    each([], ["Otto"], ["Otto", "Lola"], ["Otto", "Ada"], ["Otto", "Lola", "Otto", "Lola"])

  for name in picks {
    tab.click(name)
    wait(700ms)
  }

  before = tab.screen()
  for key in ["e", "q", "z", "enter", "space"] {
    tab.press_in("Elsa", key)
    expect tab.screen() == before
  }
}

test "the bubbles wait while the tab is hidden" {
  tab = open_tea()
  introduce(tab, "Elsa", "Otto")
  tab.hide()
  wait(1m)
  tab.show()
  wait(2s)
  expect tab.count(css(".bubble")) == 2
}

test "the evening ends when everyone is dancing" {
  tab = open_tea()
  play(tab, [
    ("Elsa", "Quinn"), ("Otto", "Ada"), ("Lola", "Femi"), ("Lola", "Hugo"), ("Femi", "Parisa"),
  ])
  expect tab.count(css(".dancing")) == 8 and tab.is_visible("That took 5 turns.")
}

test "muting lasts through a reload, and the game plays with the sound back on" {
  set_time_limit(120s)
  tab = open_tea()
  tab.reload()
  expect tab.attribute("Mute", "aria-pressed") == "true"
  tab.click("Mute")
  expect tab.attribute("Mute", "aria-pressed") == "false"
  introduce(tab, "Elsa", "Quinn")
  wait(2s)
  expect tab.count(css(".dancing")) == 2
}
