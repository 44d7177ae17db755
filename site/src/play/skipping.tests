import test_tabs { BrowserTab, css, wait }
import ../helpers {
  board, contend, headline, introduce, open_contest, open_muted, open_tea, seating, speakers,
  switch_off_clock,
}

with test_tabs

const skip = "Skip to my turn"

// The clock makes a skip on its next frame, and these tabs have ten in a second.
fn click_skip(tab: BrowserTab) {
  tab.click(skip)
  wait(100ms)
}

fn press_s(tab: BrowserTab) {
  tab.press("s")
  wait(100ms)
}

// She's about to match Quinn with Elsa and Ada with Otto, and then to miss with Lola and Parisa.
fn open_before_her_run() -> BrowserTab {
  tab = open_contest()
  introduce(tab, "Elsa", "Otto")
  wait(4500ms)
  expect headline(tab) == "Winnie is looking around."
  tab
}

test "a press sends her couples to dance, and her miss is shown and held" {
  tab = open_before_her_run()
  click_skip(tab)
  expect seating(tab) == "Lola Parisa Hugo Femi" and speakers(tab) == "Lola Parisa"
  expect board(tab) == "You 0, Winnie 2, 4 turns, Winnie's turn" and not tab.is_visible(skip)
  wait(1s)
  tab.click("Hugo")
  expect speakers(tab) == "Lola Parisa"
  wait(2s)
  tab.click("Hugo")
  expect speakers(tab) == "Hugo"

  tab.click("Lola")
  wait(2s)
  contend(tab, [("Parisa", "Femi")])
  tab.click("Hear from Aunt Tilly")
  expect tab.texts(css(".result")) == ["It's a draw, 2 to 2."]
  expect tab.texts(css("dd")) == ["2", "1", "0"]
  expect tab.count(css(".stripe")) == 6 and tab.texts(css(".stripe.winnies")) == ["2", "3", "4"]
  for (turn, guests) in [(2, "Elsa Quinn"), (3, "Otto Ada"), (4, "Lola Parisa")] {
    tab.click("Turn {turn}: Winnie's turn")
    expect tab.texts(css(".recalled:has(.order) .place-card")).join(" ") == guests
  }
}

test "S can't shorten her miss, and her next turn takes its time again" {
  tab = open_contest()
  introduce(tab, "Elsa", "Lola")
  wait(6s)
  expect speakers(tab) == "Otto"
  press_s(tab)
  for _ in 0..38 {
    expect speakers(tab) == "Otto Quinn" and not tab.is_visible(skip)
    press_s(tab)
  }

  wait(300ms)
  expect headline(tab) == "Who's next?"
  introduce(tab, "Ada", "Quinn")
  while speakers(tab) != "" { wait(100ms) }
  for (time, shown) in [(800ms, ""), (300ms, "Otto"), (1700ms, "Otto"), (300ms, "Otto Ada")] {
    wait(time)
    expect speakers(tab) == shown
  }
}

// Her match of Hugo and Lola is showing, and one couple is left.
fn open_near_the_end() -> BrowserTab {
  tab = open_contest()
  contend(tab, [("Elsa", "Quinn"), ("Otto", "Ada")])
  introduce(tab, "Lola", "Parisa")
  wait(7500ms)
  expect headline(tab) == "Winnie scores! Hugo and Lola are off to dance."
  tab
}

test "a skip to the end of the evening leaves the garden in view" {
  tab = open_near_the_end()
  click_skip(tab)
  expect headline(tab) == "Everyone is dancing!" and not tab.is_visible(skip)
  press_s(tab)
  wait(1m)
  expect board(tab) == "You 2, Winnie 2, 5 turns, It's a draw"
  expect tab.is_focused("Hear from Aunt Tilly")
  tab.click("Hear from Aunt Tilly")
  expect tab.texts(css(".result")) == ["It's a draw, 2 to 2."]
}

test "a second click on the button can't land on the aunt's, if the first ends the evening" {
  set_time_limit(5m)
  (width, height) = each((320, 568), (568, 320), (660, 700), (1280, 720))
  tab = open_near_the_end()
  tab.resize(width, height)
  tab.reload()
  place = tab.bounding_box(skip)
  click_skip(tab)
  expect not tab.bounding_box("Hear from Aunt Tilly").overlaps(place)
}

test "on your turn and under the help, S does nothing and isn't saved up" {
  tab = open_contest()
  for (name, shown) in [("Elsa", ""), ("Otto", "Elsa")] {
    press_s(tab)
    expect speakers(tab) == shown and not tab.is_visible(skip)
    tab.click(name)
  }

  for _ in 0..38 {
    press_s(tab)
    expect speakers(tab) == "Elsa Otto" and not tab.is_visible(skip)
  }

  wait(500ms)
  expect headline(tab) == "Winnie is looking around." and tab.is_visible(skip)
  tab.click("Help and settings")
  press_s(tab)
  tab.press("escape")
  wait(1500ms)
  expect speakers(tab) == "Quinn" and board(tab) == "You 0, Winnie 0, 1 turn, Winnie's turn"
}

test "there's no button during a match of yours, or in an evening without her" {
  tab = if each(true, false) { open_contest() } else { open_tea() }
  introduce(tab, "Elsa", "Quinn")
  press_s(tab)
  expect speakers(tab) == "Elsa Quinn" and not tab.is_visible(skip)

  alone = open_tea()
  wait(2s)
  introduce(alone, "Otto", "Lola")
  for shown in ["Otto Lola", ""] {
    press_s(alone)
    expect speakers(alone) == shown and not alone.is_visible(skip)
    wait(4200ms)
  }
}

test "with the clock off, the miss that ends a skip stays up, in a reload and a second tab too" {
  tab = open_contest()
  switch_off_clock(tab)
  introduce(tab, "Elsa", "Otto")
  wait(1s)
  expect not tab.is_visible(skip)
  tab.click("Femi")
  tab.press("s")
  wait(1m)
  expect speakers(tab) == "Lola Parisa"
  tab.reload()
  for window in [tab, open_contest()] {
    expect speakers(window) == "Lola Parisa"
    expect board(window).starts_with("You 0, Winnie 2, 4 turns")
  }
}

// She's about to match Jun with Hugo. Then Rosa and Iris change tables, she matches Rosa with Femi,
// and she misses with Parisa and Milo.
fn open_before_a_run_with_a_swap() -> BrowserTab {
  tab = open_contest(party: "wedding")
  contend(tab, [("Elsa", "Otto"), ("Femi", "Hugo")])
  introduce(tab, "Cleo", "Nia")
  wait(4500ms)
  tab
}

const swap_in_her_run = "Rosa and Iris are changing tables."

test "a swap in her run is walked in full, however often S is pressed, and the skip then goes on" {
  set_time_limit(120s)
  presses_again = each(false, true)
  tab = open_before_a_run_with_a_swap()
  expect tab.attribute(skip, "aria-pressed") == "false"
  tab.click(skip)
  for _ in 0..28 {
    if presses_again { press_s(tab) } else { wait(100ms) }
    expect headline(tab) == swap_in_her_run and tab.count(css(".walking")) == 2
    expect tab.attribute(skip, "aria-pressed") == "true"
  }

  wait(200ms)
  expect speakers(tab) == "Parisa Milo" and board(tab) == "You 0, Winnie 2, 8 turns, Winnie's turn"
}

test "a press during the swap that follows your miss waits for the walk, which waits for the help" {
  tab = open_contest(party: "wedding")
  contend(tab, [("Elsa", "Otto")])
  introduce(tab, "Femi", "Hugo")
  wait(5s)
  click_skip(tab)
  tab.click("Help and settings")
  wait(1m)
  tab.press("escape")
  wait(1500ms)
  expect headline(tab) == "Parisa and Iris are changing tables."
  wait(700ms)
  expect speakers(tab) == "Lola Iris"
}

test "a press while the tables are moved waits for them to stop" {
  tab = open_before_her_run()
  tab.resize(375, 667)
  click_skip(tab)
  wait(1200ms)
  expect headline(tab) == "The tables are being moved." and tab.count(css(".dancing")) == 0
  wait(400ms)
  expect speakers(tab) == "Lola Parisa"
}

test "a skip outlasts a walk that another window finishes first, and both show her miss" {
  set_time_limit(120s)
  tab = open_before_a_run_with_a_swap()
  other = open_contest(party: "wedding")
  click_skip(tab)
  tab.click("Help and settings")
  wait(1s)
  tab.press("escape")
  expect headline(other) == swap_in_her_run
  wait(2200ms)
  for window in [tab, other] { expect speakers(window) == "Parisa Milo" }
}

test "a press ends with her miss, even if its tab was hidden until her next turn" {
  set_time_limit(120s)
  tab = open_before_a_run_with_a_swap()
  click_skip(tab)
  tab.hide()
  other = open_contest(party: "wedding")
  wait(20s)
  introduce(other, "Elsa", "Otto")
  while headline(other) != "Winnie is looking around." { wait(100ms) }
  other.close()
  tab.show()
  wait(500ms)
  expect headline(tab) == "Winnie is looking around." and tab.is_visible("9 turns")
}

// Plays a whole contest, in which you try the first single guest with each of the others in turn.
// Returns the captions of the misses and the swaps, yours and hers.
fn play_through(tab: BrowserTab, is_skipping: Bool) -> List<Text> {
  var seen = List<Text>(), tries = 0
  while headline(tab) != "Everyone is dancing!" {
    if headline(tab) is "Who's next?" | "Pick a guest to chat with." {
      singles = tab.texts(css(".place-card"))
      introduce(tab, singles[0], singles[1 + tries % (singles.size - 1)])
      tries += 1
    }

    if is_skipping { tab.press("s") }
    wait(1s)
    words = headline(tab)
    is_miss_or_swap = ["weather.", "isn't.", "tables."].any(end => words.ends_with(end))
    if is_miss_or_swap and seen.last() != words { seen.push(words) }
  }

  seen
}

test "a contest that's skipped has the misses, swaps, diary and review of one that's watched" {
  set_time_limit(5m)
  address = "/?party={each("tea", "supper", "wedding")}&seed=7&rival=true"
  endings = [false, true].map(is_skipping => {
    tab = open_muted(address, browser: "{is_skipping}")
    seen = play_through(tab, is_skipping)
    tab.click(css("footer .primary"))
    (seen, tab.stored(:local, "diary"), tab.screen())
  })

  expect endings[0] == endings[1] and endings[0].0.any(words => words.contains("Winnie"))
}
