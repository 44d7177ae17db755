import test_tabs { BrowserTab, css, wait }
import ../helpers { board, contend, headline, introduce, open_contest, open_tea, seating, speakers }

with test_tabs

const skip = "Skip to my turn"

// The clock makes a skip on its next frame, and these tabs have ten in a second.
fn click_skip(tab: BrowserTab) {
  tab.click(skip)
  wait(100ms)
}

fn press_s(tab: BrowserTab) {
  tab.press("s")
  wait(100ms)
}

// She's about to match Quinn with Elsa and Ada with Otto, and then to miss with Lola and Parisa.
fn open_before_her_run() -> BrowserTab {
  tab = open_contest()
  introduce(tab, "Elsa", "Otto")
  wait(4500ms)
  expect headline(tab) == "Winnie is looking around."
  tab
}

test "a press sends her couples to dance, and her miss is shown and held" {
  tab = open_before_her_run()
  click_skip(tab)
  expect seating(tab) == "Lola Parisa Hugo Femi" and speakers(tab) == "Lola Parisa"
  expect board(tab) == "You 0, Winnie 2, 4 turns, Winnie's turn" and not tab.is_visible(skip)
  wait(1s)
  tab.click("Hugo")
  expect speakers(tab) == "Lola Parisa"
  wait(2s)
  tab.click("Hugo")
  expect speakers(tab) == "Hugo"

  tab.click("Lola")
  wait(2s)
  contend(tab, [("Parisa", "Femi")])
  tab.click("Hear from Aunt Tilly")
  expect tab.texts(css(".result")) == ["It's a draw, 2 to 2."]
  expect tab.texts(css("dd")) == ["2", "1", "0"]
  expect tab.count(css(".stripe")) == 6 and tab.texts(css(".stripe.winnies")) == ["2", "3", "4"]
  for (turn, guests) in [(2, "Elsa Quinn"), (3, "Otto Ada"), (4, "Lola Parisa")] {
    tab.click("Turn {turn}: Winnie's turn")
    expect tab.texts(css(".recalled:has(.order) .place-card")).join(" ") == guests
  }
}

test "S can't shorten her miss, and her next turn takes its time again" {
  tab = open_contest()
  introduce(tab, "Elsa", "Lola")
  wait(6s)
  expect speakers(tab) == "Otto"
  press_s(tab)
  for _ in 0..38 {
    expect speakers(tab) == "Otto Quinn" and not tab.is_visible(skip)
    press_s(tab)
  }

  wait(300ms)
  expect headline(tab) == "Who's next?"
  introduce(tab, "Ada", "Quinn")
  while speakers(tab) != "" { wait(100ms) }
  for (time, shown) in [(800ms, ""), (300ms, "Otto"), (1700ms, "Otto"), (300ms, "Otto Ada")] {
    wait(time)
    expect speakers(tab) == shown
  }
}

// Her match of Hugo and Lola is showing, and one couple is left.
fn open_near_the_end() -> BrowserTab {
  tab = open_contest()
  contend(tab, [("Elsa", "Quinn"), ("Otto", "Ada")])
  introduce(tab, "Lola", "Parisa")
  wait(7500ms)
  expect headline(tab) == "Winnie scores! Hugo and Lola are off to dance."
  tab
}

test "a skip to the end of the evening leaves the garden in view" {
  tab = open_near_the_end()
  click_skip(tab)
  expect headline(tab) == "Everyone is dancing!" and not tab.is_visible(skip)
  press_s(tab)
  wait(1m)
  expect board(tab) == "You 2, Winnie 2, 5 turns, It's a draw"
  expect tab.is_focused("Hear from Aunt Tilly")
  tab.click("Hear from Aunt Tilly")
  expect tab.texts(css(".result")) == ["It's a draw, 2 to 2."]
}

test "a second click on the button can't land on the aunt's, if the first ends the evening" {
  set_time_limit(5m)
  (width, height) = each((320, 568), (568, 320), (660, 700), (1280, 720))
  tab = open_near_the_end()
  tab.resize(width, height)
  tab.reload()
  place = tab.bounding_box(skip)
  click_skip(tab)
  expect not tab.bounding_box("Hear from Aunt Tilly").overlaps(place)
}

test "on your turn and under the help, S does nothing and isn't saved up" {
  tab = open_contest()
  for (name, shown) in [("Elsa", ""), ("Otto", "Elsa")] {
    press_s(tab)
    expect speakers(tab) == shown and not tab.is_visible(skip)
    tab.click(name)
  }

  for _ in 0..38 {
    press_s(tab)
    expect speakers(tab) == "Elsa Otto" and not tab.is_visible(skip)
  }

  wait(500ms)
  expect headline(tab) == "Winnie is looking around." and tab.is_visible(skip)
  tab.click("Help and settings")
  press_s(tab)
  tab.press("escape")
  wait(1500ms)
  expect speakers(tab) == "Quinn" and board(tab) == "You 0, Winnie 0, 1 turn, Winnie's turn"
}

test "there's no button during a match of yours, or in an evening without her" {
  tab = if each(true, false) { open_contest() } else { open_tea() }
  introduce(tab, "Elsa", "Quinn")
  press_s(tab)
  expect speakers(tab) == "Elsa Quinn" and not tab.is_visible(skip)

  alone = open_tea()
  wait(2s)
  introduce(alone, "Otto", "Lola")
  for shown in ["Otto Lola", ""] {
    press_s(alone)
    expect speakers(alone) == shown and not alone.is_visible(skip)
    wait(4200ms)
  }
}

test "with the clock off, the miss that ends a skip stays up, in a reload and a second tab too" {
  tab = open_contest()
  tab.click("Help and settings")
  tab.click("Keep the pictures up until my next pick")
  tab.click("Back to the party")
  introduce(tab, "Elsa", "Otto")
  wait(1s)
  expect not tab.is_visible(skip)
  tab.click("Femi")
  tab.press("s")
  wait(1m)
  expect speakers(tab) == "Lola Parisa"
  tab.reload()
  for window in [tab, open_contest()] {
    expect speakers(window) == "Lola Parisa"
    expect board(window).starts_with("You 0, Winnie 2, 4 turns")
  }
}
