import test_tabs { BrowserTab, css }
import ../helpers {
  first_seating, muddled_tea, open_review, perfect_tea, place, second_seating, stubborn_tea,
}

with test_tabs

fn show_turn(tab: BrowserTab, turn: Int) { tab.click(css("#turn-{turn}")) }

// The values are worked out by hand, beside `muddled_tea`.
test "each turn has its mark and the aunt's reason" {
  tab = open_review(muddled_tea)
  expected = [
    ("Bad luck", "You hadn't met Ada yet, nor Elsa's partner. That's no fault of yours, dear."),
    ("Bad luck", "You hadn't met Quinn yet, nor Lola's partner. That's no fault of yours, dear."),
    (
      "Forgot the partner",
      "Otto needed Ada, who offered tea and hoped for stars on turn 1. Quinn was only half right.",
    ),
    (
      "Asked again",
      "You went back to Elsa, who offered painting and hoped for tea on turn 1. That was never going to suit Parisa.",
    ),
    (
      "Forgot the partner",
      "Quinn needed Elsa, who offered painting and hoped for tea on turn 4. You had the right chair, but Elsa had moved.",
    ),
    (
      "Forgot the partner",
      "Ada needed Otto, who offered stars and hoped for tea on turn 3. Elsa was only half right.",
    ),
    (
      "Forgot the partner",
      "Elsa needed Quinn, who offered tea and hoped for painting on turn 5. Ada was only half right.",
    ),
    ("Good luck", "You had never spoken to Hugo. That was pure luck, and I don't begrudge it."),
    ("Worked out", "You hadn't met Femi, but there was nobody else it could be."),
    ("Remembered", "You'd heard Elsa on turn 7, and a change of tables didn't fool you."),
    ("Remembered", "You'd heard Ada on turn 7, and you remembered. Quite right."),
  ]

  for at, (label, remark) in expected {
    tab.click("Turn {at + 1}: {label}")
    expect tab.texts(css(".verdict")) == [label] and tab.texts(css(".remark")) == [remark]
  }
}

test "a bobble marks each turn on which a match was knowable" {
  tab = open_review(perfect_tea)
  expect tab.texts(css(".stripe:has(.bobble)")) == ["2", "3", "5"]
  expect tab.is_visible("She knitted a stripe for each turn. A match was knowable on 3 of them.")
  expect tab.is_visible("No match was knowable yet.")
}

test "the flashback shows what had been heard by then, and keeps the strangers secret" {
  tab = open_review(muddled_tea)
  expect tab.is_visible("Turn 3 of 11") and tab.is_visible("You introduced Otto to Quinn.")
  expect tab.texts(css(".recalled:has(.unheard) .place-card")) == ["Parisa", "Hugo", "Femi"]
  expect tab.attribute(css("[data-guest=Ada] .offer .picture"), "data-thing") == "tea"
  expect tab.attribute(css("[data-guest=Ada] .wish .picture"), "data-thing") == "stars"
  expect tab.texts(css("[data-guest=Otto] .order")) == ["1st"]
  expect tab.texts(css("[data-guest=Quinn] .order")) == ["2nd"]
  expect tab.texts(css(".knowable li")) == ["Knowable: Elsa and Quinn", "Knowable: Otto and Ada"]
  expect tab.texts(css(".recalled:has(.halo) .place-card")) == ["Elsa", "Otto", "Quinn", "Ada"]
  expect tab.count(css(".threads path")) == 2

  show_turn(tab, 1)
  expect tab.count(css(".unheard")) == 7 and tab.count(css(".halo")) == 0
  show_turn(tab, 9)
  expect tab.count(css(".dancing")) == 2 and tab.count(css(".unheard")) == 1
}

test "the flashback seats the guests where they were on that turn" {
  tab = open_review(muddled_tea)
  show_turn(tab, 4)
  elsas_chair = place(tab, "Elsa").x
  show_turn(tab, 5)
  expect place(tab, "Parisa").x == elsas_chair
  expect place(tab, "Elsa").x != elsas_chair
}

// How many guests are in each row, from the top.
fn row_sizes(tab: BrowserTab) -> List<Int> {
  levels = tab.texts(css(".place-card")).map(name => place(tab, name).y.to_int_clamped(0, 9999))
  var sizes = Map<Int, Int>()
  for level in levels.sorted() { sizes.get_or_insert(level, 0) += 1 }
  sizes.values()
}

test "the flashback is rearranged at once when the window changes, and keeps its turn" {
  tab = open_review(stubborn_tea)
  show_turn(tab, 3)
  expect row_sizes(tab) == [8]
  tab.resize(375, 667)
  expect row_sizes(tab) == [4, 4] and tab.is_visible("Turn 3 of 14")
}

// The place cards of those who aren't dancing, from left to right.
fn recalled_seating(tab: BrowserTab) -> Text {
  tab.texts(css(".recalled .seated .place-card")).sorted_by(name => place(tab, name).x).join(" ")
}

test "every turn's flashback has that turn's seating, strangers and knowable matches" {
  tab = open_review(muddled_tea)
  expected = [
    (first_seating, "Otto Quinn Ada Lola Parisa Hugo Femi", ""),
    (first_seating, "Otto Quinn Parisa Hugo Femi", ""),
    (first_seating, "Parisa Hugo Femi", "Elsa and Quinn, Otto and Ada"),
    (first_seating, "Hugo Femi", "Elsa and Quinn, Otto and Ada"),
    (second_seating, "Hugo Femi", "Elsa and Quinn, Otto and Ada"),
    (second_seating, "Hugo Femi", "Elsa and Quinn, Otto and Ada"),
    (second_seating, "Hugo Femi", "Elsa and Quinn, Otto and Ada"),
    (second_seating, "Hugo Femi", "Elsa and Quinn, Otto and Ada"),
    ("Parisa Elsa Quinn Ada Otto Femi", "Femi", "Elsa and Quinn, Otto and Ada, Parisa and Femi"),
    ("Elsa Quinn Ada Otto", "", "Elsa and Quinn, Otto and Ada"),
    ("Ada Otto", "", "Otto and Ada"),
  ]

  for at, (seating, strangers, knowable) in expected {
    show_turn(tab, at + 1)
    expect recalled_seating(tab) == seating
    expect tab.texts(css(".recalled:has(.unheard) .place-card")).join(" ") == strangers
    expect tab.texts(css(".knowable li")).join(", ").replace("Knowable: ", "") == knowable
  }
}

test "a thread joins a knowable couple at the chairs that they've moved to" {
  tab = open_review(muddled_tea)
  show_turn(tab, 11)
  path = tab.attribute(css(".threads path"), "d") else panic("no thread")
  expect path.starts_with("M{place(tab, "Otto").x} ")
    and path.ends_with(" {place(tab, "Ada").x} 212")
  show_turn(tab, 9)
  last = tab.attribute(css(".threads path:first-child"), "d") else panic("no thread")
  expect last.starts_with("M{place(tab, "Elsa").x} ")
}

// Pointing fails if anything is drawn over the target, and a halo is behind its guest's face.
test "the threads pass behind the guests and the aunt" {
  set_time_limit(120s)
  tab = open_review(muddled_tea)
  show_turn(tab, 9)
  for name in ["Elsa", "Otto", "Parisa", "Femi"] {
    tab.point_at(css("[data-guest={name}] .halo"), 30.0, 30.0)
  }

  expect tab.count(css(".threads ~ .spot")) == tab.count(css(".spot"))
}

test "the buttons and the arrow keys step through the turns, and stop at the ends" {
  tab = open_review(perfect_tea)
  expect tab.is_disabled("Previous turn")
  tab.click("Next turn")
  tab.press_in(css("#turn-2"), "right")
  expect tab.is_visible("Turn 3 of 5") and tab.is_focused(css("#turn-3"))
  tab.press("end")
  tab.press("right")
  expect tab.is_visible("Turn 5 of 5") and tab.is_disabled("Next turn")
  tab.click("Previous turn")
  expect tab.is_visible("Turn 4 of 5")
}
