import test_tabs { BrowserTab, css, open_blank_tab, open_tab, wait }
import ../helpers {
  contend, drawn_tea, headline, introduce, lost_tea, muddled_tea, open_contest, open_muted,
  open_review, open_tea, perfect_tea, play, seating,
}

with test_tabs

fn lines(tab: BrowserTab) -> List<Text> { tab.texts(css(".evening")) }

fn open_line(tab: BrowserTab, number: Int) { tab.click(css(".evening:nth-child({number}) a")) }

fn open_after_three_teas() -> BrowserTab {
  tab = open_tea()
  play(tab, [
    ("Elsa", "Otto"), ("Quinn", "Ada"), ("Elsa", "Quinn"), ("Otto", "Ada"), ("Lola", "Hugo"),
    ("Parisa", "Femi"),
  ])
  tab.visit("/?party=tea&seed=2")
  play(tab, [("Jun", "Dev")])
  tab.visit("/?party=tea&seed=3")
  tab.click("Lola")
  tab.click("Leave the party")
  tab
}

const three_teas: List<Text> = [
  "Afternoon tea 0 turns with 0 of 4 couples",
  "Afternoon tea 1 turn with 1 of 4 couples",
  "Afternoon tea 6 turns, forgot once",
]

test "there's no list until an evening is kept, and looking in at a party keeps none" {
  tab = open_tea()
  tab.click("Leave the party")
  expect not tab.is_visible("Your evenings")
  tab.click("Start with tea")
  tab.click(tab.texts(css(".place-card"))[0])
  tab.click("Leave the party")
  expect tab.is_visible("Your evenings")
}

test "each evening is listed, the latest first, and carrying on leads to that one" {
  tab = open_after_three_teas()
  expect lines(tab) == three_teas
  tab.click("Carry on at Afternoon tea")
  expect tab.address() == "/?party=tea&seed=3"
}

test "a line leads to its review or its garden, and only a step changes the order" {
  tab = open_after_three_teas()
  open_line(tab, 3)
  expect tab.texts(css("dd")) == ["4", "1", "1"]
  tab.click("All parties")
  expect lines(tab) == three_teas

  open_line(tab, 2)
  expect tab.count(css(":is([data-guest=Jun], [data-guest=Dev]) .dancing")) == 2
  wait(10s)
  tab.back()
  expect lines(tab) == three_teas

  open_line(tab, 2)
  tab.click("Nia")
  tab.click("Leave the party")
  expect lines(tab) == [three_teas[1], three_teas[0], three_teas[2]]
}

test "an introduction that was left goes on when it's opened, and its end is a step" {
  tab = open_tea()
  introduce(tab, "Elsa", "Otto")
  tab.visit("/?party=supper&seed=1")
  tab.click("Elsa")
  tab.click("Leave the party")
  for (time, first) in [(3s, "Garden supper"), (5s, "Afternoon tea")] {
    open_line(tab, 2)
    wait(time)
    tab.click("Leave the party")
    expect lines(tab)[0].starts_with(first)
  }
}

test "of thirteen evenings, the one begun first isn't listed" {
  tab = open_tea()
  for seed in 1..=13 {
    tab.visit("/?party=tea&seed={seed}")
    tab.click(tab.texts(css(".place-card"))[0])
  }

  tab.click("Leave the party")
  expect lines(tab).size == 12
  for number in 1..=12 {
    open_line(tab, number)
    expect tab.address() == "/?party=tea&seed={14 - number}" and tab.count(css(".bubble")) == 1
    tab.click("Leave the party")
  }
}

test "the list follows another tab, and says nothing of forgetting until the end" {
  (home, tab) = (open_tab("/"), open_tea())
  play(tab, muddled_tea[..10])
  expect lines(home) == ["Afternoon tea 10 turns with 3 of 4 couples"]
  introduce(tab, "Otto", "Ada")
  expect lines(home) == ["Afternoon tea 11 turns with 4 of 4 couples"]
  wait(2s)
  expect lines(home) == ["Afternoon tea 11 turns, forgot 5 times"]
}

test "an evening with no forgetting says so" {
  tab = open_review(perfect_tea)
  tab.click("All parties")
  expect lines(tab) == ["Afternoon tea 5 turns, forgot nothing"]
}

test "a contest is kept apart from the same tea played alone, and sets no best" {
  tab = open_contest()
  contend(tab, [("Elsa", "Quinn"), ("Otto", "Ada"), ("Lola", "Hugo"), ("Parisa", "Femi")])
  expect tab.is_visible("You win, 4 to 0.") and tab.is_visible("4 turns")
  tab.click("Leave the party")
  expect tab.count(css(".best")) == 0 and tab.is_visible("Start with tea")

  tab.visit("/?party=tea&seed=1")
  expect tab.count(css(".dancing")) == 0
  tab.click("Elsa")
  tab.click("Leave the party")
  expect lines(tab) == [
    "Afternoon tea 0 turns with 0 of 4 couples",
    "Afternoon tea Won against Winnie, 4 to 0, forgot nothing",
  ]
  open_line(tab, 2)
  expect tab.texts(css(".result, .comparison"))
    == ["You win, 4 to 0.", "Winnie made no couples, so you let none slip."]
}

test "a finished contest's line gives the result and your own forgetting" {
  (picks, words) = each(
    (drawn_tea, "Drew with Winnie, 2 to 2, forgot nothing"),
    (lost_tea, "Lost to Winnie, 1 to 3, forgot twice"),
  )

  tab = open_contest()
  contend(tab, picks)
  tab.click("Leave the party")
  expect lines(tab) == ["Afternoon tea {words}"]
}

test "an unfinished contest's line has its turns and both scores, and it can be carried on" {
  set_time_limit(120s)
  tab = open_contest(party: "wedding")
  contend(tab, [("Elsa", "Otto"), ("Femi", "Hugo"), ("Cleo", "Nia")])
  seated = seating(tab)
  tab.click("Leave the party")
  expect lines(tab) == ["The big wedding 8 turns, 0 couples to Winnie's 2"]
  tab.click("Carry on at The big wedding")
  wait(10s)
  expect tab.is_visible("Your turn") and tab.is_visible("8 turns") and seating(tab) == seated
}

test "each of Winnie's picks is a step, which puts her evening first" {
  tab = open_contest()
  introduce(tab, "Elsa", "Lola")
  wait(4500ms)
  tab.visit("/?party=tea&seed=1")
  tab.click("Elsa")
  tab.click("Leave the party")
  for (time, first) in [(500ms, "/?party=tea&seed=1"), (1500ms, "/?party=tea&seed=1&rival=true")] {
    open_line(tab, 2)
    expect headline(tab) == "Winnie is looking around."
    wait(time)
    tab.click("Leave the party")
    expect "/{tab.attribute("Carry on at Afternoon tea", "href") else ""}" == first
  }
}

test "a contest that was left has its line, and is stored in the form that it always had" {
  tab = open_contest()
  play(tab, [("Elsa", "Quinn")])
  tab.click("Leave the party")
  expect lines(tab) == ["Afternoon tea 1 turn, 1 couple to Winnie's 0"]
  expect tab.stored(:local, "diary")
    == `{"entries":[{"party":"tea","seed":1,"has_rival":true,`
      + `"steps":[{"chat":0},{"chat":2},"move_on"]}],"bests":[]}`
}

test "a finished evening and its best are stored in the form that they always had" {
  tab = open_review([("Elsa", "Quinn"), ("Otto", "Ada"), ("Lola", "Hugo"), ("Parisa", "Femi")])
  expect tab.stored(:local, "diary")
    == `{"entries":[{"party":"tea","seed":1,"has_rival":false,"steps":[{"chat":0},{"chat":2},`
      + `"move_on",{"chat":1},{"chat":3},"move_on",{"chat":4},{"chat":6},"move_on",{"chat":5},`
      + `{"chat":7},"move_on"],"score":{"forgotten":0,"turns":4}}],`
      + `"bests":[{"party":"tea","score":{"forgotten":0,"turns":4}}]}`
}

// The page wrote this before it had the list.
const old_diary =
  `{"entries":[{"party":"wedding","seed":1,"steps":[{"chat":0},{"chat":9},"move_on"]},`
    + `{"party":"tea","seed":1,"steps":[{"chat":0},{"chat":2},"move_on",{"chat":1},{"chat":3},`
    + `"move_on",{"chat":4},{"chat":6},"move_on",{"chat":5},{"chat":7},"move_on"],`
    + `"score":{"forgotten":0,"turns":4}}],"bests":[{"party":"tea","score":{"forgotten":0,"turns":4}}]}`

fn open_with_old_diary() -> BrowserTab {
  tab = open_blank_tab()
  tab.store(:local, "diary", old_diary)
  tab.visit("/")
  tab
}

test "evenings that an earlier version saved are listed" {
  tab = open_with_old_diary()
  expect lines(tab)
    == ["The big wedding 1 turn with 1 of 9 couples", "Afternoon tea 4 turns, forgot nothing"]
  open_line(tab, 2)
  expect tab.texts(css("dd")) == ["4", "0", "0"]
}

test "a line leads back to an evening with any seed" {
  address = "/?party=supper&seed={each(0, -7, Int.max_value(), -Int.max_value())}"
  tab = open_muted(address)
  tab.click(tab.texts(css(".place-card"))[0])
  tab.visit("/")
  open_line(tab, 1)
  expect tab.address() == address and tab.count(css(".bubble")) == 1
}

test "the list fits a window 320 wide" {
  set_time_limit(5m)
  tab = open_with_old_diary()
  tab.resize(320, 568)
  expect lines(tab).size == 2 and not tab.overflows_horizontally(css("html, .evening a"))
}
