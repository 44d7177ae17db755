import test_tabs { BrowserTab, css, wait }
import ../helpers {
  first_seating, headline, introduce, open_tea, place, play, seating, second_seating,
}

with test_tabs

// Ends with the fourth turn's bubbles showing, and so with a swap due.
fn open_before_swap() -> BrowserTab {
  tab = open_tea()
  play(tab, [("Elsa", "Otto"), ("Elsa", "Otto"), ("Elsa", "Otto")])
  introduce(tab, "Elsa", "Otto")
  tab
}

test "a swap is announced, and the two walk all the way to each other's chairs" {
  tab = open_before_swap()
  (start, end) = (place(tab, "Elsa").x, place(tab, "Parisa").x)
  wait(4500ms)
  expect headline(tab) == "Elsa and Parisa are changing tables."
  expect tab.count(css(".walking")) == 2 and tab.count(css(".bubble")) == 0
  expect place(tab, "Elsa").x == start

  var last = start
  for _ in 0..30 {
    wait(100ms)
    expect (place(tab, "Elsa").x - last).abs() < (end - start).abs() / 10.0
    last = place(tab, "Elsa").x
  }

  expect last == end and place(tab, "Parisa").x == start
  expect seating(tab) == second_seating and tab.count(css(".walking")) == 0
  expect tab.attribute("Elsa", "aria-description") == "At table 2"
}

test "hurrying can't skip a swap, or start a chat during one" {
  tab = open_before_swap()
  wait(1s)
  for name in ["Hugo", "Ada", "Elsa"] {
    tab.click(name)
    expect tab.count(css(".walking")) == 2 and tab.count(css(".bubble")) == 0
    wait(600ms)
  }
}

type Distraction = pick | press_key | open_help | hide_tab | reload | turn_phone

fn distract(tab: BrowserTab, distraction: Distraction) {
  match distraction {
    :pick => tab.click("Hugo")
    :press_key => tab.press_in("Hugo", "e")
    :open_help => {
      tab.click("Help and settings")
      wait(5s)
      tab.press("escape")
    }
    :hide_tab => {
      tab.hide()
      wait(5s)
      tab.show()
    }
    :reload => tab.reload()
    :turn_phone => tab.resize(390, 800)
  }
}

// One distraction comes every 400 ms, and the time that the two are in view is added up.
fn expect_whole_swap_despite(distractions: [Distraction]) {
  tab = open_before_swap()
  wait(1s)
  tab.click("Hugo")

  var watched = 0s
  for tick in 0..60 {
    if seating(tab) != first_seating { break }
    if tick % 4 == 0 and distractions.get(tick / 4) is some(distraction) {
      distract(tab, distraction)
      if distraction == :reload { watched = 0s }

      // A tab draws a frame as it comes back, which counts as much as any other here.
      if distraction == :hide_tab { watched += 100ms }
    }

    expect tab.texts(css(".walking .place-card")) == ["Elsa", "Parisa"]
    expect tab.count(css(".bubble")) == 0
    if headline(tab) != "The tables are being moved." { watched += 100ms }
    wait(100ms)
  }

  expect seating(tab) == second_seating and watched >= 2900ms
}

test "no distraction shortens a swap, however often it comes" {
  set_time_limit(120s)
  distraction = Distraction.all[each(0..Distraction.all.size)]
  expect_whole_swap_despite(List.filled(6, distraction))
}

test "a mix of distractions doesn't shorten a swap" {
  set_time_limit(120s)
  expect_whole_swap_despite(each(Distraction.all, Distraction.all.reversed()))
}

test "turning a phone moves the tables, and everyone keeps their chair" {
  tab = open_before_swap()
  wait(8s)
  expect place(tab, "Elsa").x > place(tab, "Otto").x
  tab.resize(390, 800)
  wait(1600ms)
  expect seating(tab) == second_seating

  // The second table is now below the first, and Elsa and Otto are each second from the left.
  expect place(tab, "Elsa").x == place(tab, "Otto").x
  expect tab.attribute("Elsa", "aria-description") == "At table 2"
}

test "a swap waits while the tab is hidden" {
  tab = open_before_swap()
  wait(5500ms)
  midway = place(tab, "Elsa").x
  tab.hide()
  wait(1m)
  expect place(tab, "Elsa").x == midway and seating(tab) == first_seating
  tab.show()
  wait(500ms)
  expect tab.count(css(".walking")) == 2
}
