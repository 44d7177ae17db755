import test_tabs { BrowserTab, css, wait }
import ../helpers { across, headline, introduce, open_tea, play, seating }

with test_tabs

// Ends with the fourth turn's bubbles showing, and so with a swap due.
fn open_before_swap() -> BrowserTab {
  tab = open_tea()
  play(tab, [("Elsa", "Otto"), ("Elsa", "Otto"), ("Elsa", "Otto")])
  introduce(tab, "Elsa", "Otto")
  tab
}

const first_seating = "Elsa Otto Quinn Ada Lola Parisa Hugo Femi"
const second_seating = "Parisa Otto Quinn Ada Lola Elsa Hugo Femi"

test "a swap is announced, and the two walk all the way to each other's chairs" {
  tab = open_before_swap()
  (start, end) = (across(tab, "Elsa"), across(tab, "Parisa"))
  wait(4500ms)
  expect headline(tab) == "Elsa and Parisa are changing tables."
  expect tab.count(css(".walking")) == 2 and tab.count(css(".bubble")) == 0
  expect across(tab, "Elsa") == start

  var last = start
  for _ in 0..30 {
    wait(100ms)
    expect (across(tab, "Elsa") - last).abs() < (end - start).abs() / 10.0
    last = across(tab, "Elsa")
  }

  expect last == end and across(tab, "Parisa") == start
  expect seating(tab) == second_seating and tab.count(css(".walking")) == 0
  expect tab.attribute("Elsa", "aria-description") == "At table 2"
}

test "hurrying can't skip a swap, or start a chat during one" {
  tab = open_before_swap()
  wait(1s)
  for name in ["Hugo", "Ada", "Elsa"] {
    tab.click(name)
    expect tab.count(css(".walking")) == 2 and tab.count(css(".bubble")) == 0
    wait(600ms)
  }
}

test "a swap waits while the tab is hidden" {
  tab = open_before_swap()
  wait(5500ms)
  midway = across(tab, "Elsa")
  tab.hide()
  wait(1m)
  expect across(tab, "Elsa") == midway and seating(tab) == first_seating
  tab.show()
  wait(500ms)
  expect tab.count(css(".walking")) == 2
}
