// Whether all of the garden is in sight, at real moments of an evening.
//
// `findFaults`, in test/support/garden.mjs, asks that too. It has large text and the edges of every
// layout, but it stops at one miss and pastes each caption in. These tests play up to a caption, so
// they see it with its own bubbles, and in a window that has only just been turned.
// Only they check the whole of each bubble, and that nothing of a guest's hides Winnie.
import test_tabs { BoundingBox, BrowserTab, css, wait }
import ./helpers {
  headline, introduce, is_within, open_contest, open_muted, open_review, open_tea, perfect_tea,
  play, switch_off_clock,
}

with test_tabs

fn frame(width: Int, height: Int) -> BoundingBox {
  BoundingBox { x: 0.0, y: 0.0, width: F64(width), height: F64(height) }
}

// What there should be to check, so that nothing passes by being left out.
data Scene { guests: Int, bubbles: Int, button: Str? = none }

const skip = "Skip to my turn"
const parties: [(Str, Int)] = [("tea", 8), ("supper", 12), ("wedding", 18)]

// Nothing is cut off or covered.
fn expect_all_in_sight(tab: BrowserTab, window: BoundingBox, scene: Scene) {
  expect tab.count(css(".pick")) == scene.guests and tab.count(css(".bubble")) == scene.bubbles

  // The top bar and the caption are in the window, and hold all that's theirs.
  (panels, caption) = (tab.bounding_boxes(css(".pill, footer")), tab.bounding_box(css("footer")))
  for panel in panels { expect is_within(panel, window) }
  for box in tab.bounding_boxes(css("footer :is([role=status], p, button)")) {
    expect is_within(box, caption)
  }

  if scene.button is some(button) {
    expect not tab.overflows_horizontally(button)
    expect not tab.bounding_box(button).overlaps(tab.bounding_box(css("footer [role=status]")))
  }

  // The garden is above the caption, to within rounding.
  room = tab.bounding_box(css(".room"))
  expect is_within(room, BoundingBox {
    ..window,
    width: window.width + 0.5,
    height: caption.y + 0.5,
  })

  // Nothing hides anyone in it. Where the top bar lies over the garden, it may cover a bubble's
  // rim, but never its pictures.
  is_bar_over_garden = window.height <= 480.0 and window.width >= 480.0
  parts = ".pick[aria-disabled=false], .cloth, .picture, .winnie .head ellipse"
  for box in tab.bounding_boxes(css(if is_bar_over_garden { parts } else { "{parts}, .bubble" })) {
    expect is_within(box, window) and not panels.any(panel => panel.overlaps(box))
  }

  if tab.address().contains("rival=true") { expect_contest_in_sight(tab) }
}

fn expect_contest_in_sight(tab: BrowserTab) {
  (scoreboard, winnie) = (tab.bounding_box(css(".scoreboard")), tab.bounding_box(css(".winnie")))
  for words in tab.bounding_boxes(css(".scoreboard :is(span, strong)")) {
    expect is_within(words, scoreboard)
  }

  expect not tab.bounding_boxes(css(".pick")).any(guest => guest.overlaps(winnie))
  bubbles = tab.bounding_boxes(css(".bubble"))
  for face in tab.bounding_boxes(css(".winnie .head ellipse")) {
    expect not bubbles.any(bubble => bubble.overlaps(face))
  }
}

// Phones, with and without the browser's own bars, and then larger screens.
const tall_windows: [(Int, Int)] = [(320, 568), (360, 640), (390, 844), (660, 700), (768, 1024)]

const wide_windows: [(Int, Int)] = [
  (568, 320), (640, 360), (640, 280), (667, 375), (844, 300), (1280, 720),
]

// The tab starts and ends in a wide window.
fn expect_in_sight_in_any_window(tab: BrowserTab, scene: Scene) {
  words = headline(tab)

  // The tall windows are also tried before their tables have moved. The wide ones aren't, since the
  // top bar may lie over Winnie or a picture until then.
  wait(300ms)
  expect_in_sight_in_each(tall_windows, tab, scene)

  for windows in [tall_windows, wide_windows] {
    // A reload puts the tables in their places, and starts the phase's time again.
    tab.resize(windows[0].0, windows[0].1)
    tab.reload()
    wait(300ms)
    expect_in_sight_in_each(windows, tab, scene)
    expect headline(tab) == words
  }
}

fn expect_in_sight_in_each(windows: [(Int, Int)], tab: BrowserTab, scene: Scene) {
  for (width, height) in windows {
    tab.resize(width, height)
    expect_all_in_sight(tab, frame(width, height), scene)
  }
}

test "on a small phone, every guest is in sight with the whole caption, and large enough to tap" {
  set_time_limit(5m)
  (party, guests) = parties[each(0..3)]
  tab = open_muted("/?party={party}&seed=1")
  tab.resize(360, 640)
  introduce(tab, "Elsa", "Femi")
  wait(1s)
  expect_all_in_sight(tab, frame(360, 640), Scene { guests, bubbles: 2 })
  expect tab.bounding_box("Elsa").width >= 44.0
}

test "in a window that's both narrow and short, a near match's caption is whole" {
  set_time_limit(5m)
  (width, height) = each((320, 454), (320, 480))
  tab = open_tea()
  tab.resize(width, height)
  introduce(tab, "Elsa", "Ada")
  wait(500ms)
  expect tab.texts(css("footer p")) == [
    "So close. Elsa is charmed, but Ada isn't.",
    "Elsa offers painting and hopes for tea. Ada offers tea and hopes for stars.",
  ]
  expect_all_in_sight(tab, frame(width, height), Scene { guests: 8, bubbles: 2 })
}

test "in a window that's both narrow and short, Winnie's chat is whole beside the button to skip" {
  set_time_limit(5m)
  (width, height) = each((320, 454), (375, 480), (412, 430))
  tab = open_contest()
  tab.resize(width, height)
  introduce(tab, "Elsa", "Lola")
  wait(5500ms)
  expect tab.texts(css("footer :is(p, button)")) == [
    "“I can name every star. I'd kill for a cup of tea.”",
    "Winnie hears that Otto offers stars and hopes for tea.",
    skip,
  ]
  expect_all_in_sight(tab, frame(width, height), Scene { guests: 8, bubbles: 1, button: skip })
}

test "in any window, no control, caption or picture of the garden is cut off or covered" {
  set_time_limit(5m)
  tab = open_muted("/?party=wedding&seed=1")
  play(tab, List.filled(9, ("Otto", "Lola")))

  // Lola sits just below the count of turns, and her near match with Femi has a long caption.
  tab.click("Lola")
  expect_in_sight_in_any_window(tab, Scene { guests: 18, bubbles: 1 })
  tab.click("Femi")
  expect_in_sight_in_any_window(tab, Scene { guests: 18, bubbles: 2 })
}

test "in any window, the last dance is in sight, and the button to hear from the aunt is whole" {
  set_time_limit(5m)
  tab = open_tea()
  play(tab, perfect_tea)
  expect_in_sight_in_any_window(tab, Scene {
    guests: 8,
    bubbles: 0,
    button: "Hear from Aunt Tilly",
  })
}

test "in any window, a contest's guests, Winnie, both scores and whose turn it is are in sight" {
  set_time_limit(5m)
  (party, guests) = parties[each(0..3)]
  tab = open_contest(party: party)

  // Otto sits just below Winnie.
  tab.click("Otto")
  expect_in_sight_in_any_window(tab, Scene { guests, bubbles: 1 })
}

test "in any window, the captions of a contest are whole" {
  set_time_limit(5m)
  tab = open_contest(party: "wedding")
  switch_off_clock(tab)
  introduce(tab, "Otto", "Ada")
  expect tab.is_visible("So close. Winnie waits until you pick a guest.")
  expect_in_sight_in_any_window(tab, Scene { guests: 18, bubbles: 2 })
  wait(2s)
  tab.click("Otto")
  wait(4s)
  expect tab.is_visible("So close, Winnie. Elsa is charmed, but Quinn isn't.")
  expect_in_sight_in_any_window(tab, Scene { guests: 18, bubbles: 2 })
}

test "in any window, the button to skip is in sight with the whole caption, and hides nothing" {
  set_time_limit(5m)

  // At this wedding, Winnie's chat with Parisa and her match with Quinn have very long captions.
  (address, guests, first, second) =
    each(("party=tea&seed=1", 8, "Elsa", "Lola"), ("party=wedding&seed=2258", 18, "Iris", "Quinn"))

  tab = open_muted("/?{address}&rival=true")
  introduce(tab, first, second)
  wait(5500ms)
  expect_in_sight_in_any_window(tab, Scene { guests, bubbles: 1, button: skip })
  if address.contains("wedding") {
    wait(2s)
    expect tab.is_visible("Winnie scores! Parisa and Quinn are off to dance.")
    expect_in_sight_in_any_window(tab, Scene { guests, bubbles: 2, button: skip })
  }
}

test "all through a move, the tables are in the window, and bubbles and dancers keep up" {
  set_time_limit(5m)
  (party, partner) = each(("tea", "Quinn"), ("wedding", "Iris"))
  tab = open_muted("/?party={party}&seed=1")
  tab.resize(320, 568)
  play(tab, [("Elsa", partner)])
  tab.click("Hugo")
  wait(1s)

  for (width, height) in [(568, 320), (320, 568)] {
    tab.resize(width, height)
    for _ in 0..8 {
      wait(200ms)
      for cloth in tab.bounding_boxes(css(".cloth")) {
        expect is_within(cloth, frame(width, height))
      }

      (bubble, hugo) = (tab.bounding_box(css(".bubble")), tab.bounding_box("Hugo"))
      expect (middle(bubble) - middle(hugo)).abs() < 1.0
      expect (bubble.y + bubble.height - hugo.y).abs() < 5.0

      floor = tab.bounding_box(css(".boards"))
      for dancer in tab.bounding_boxes(css(".dancing")) {
        feet = BoundingBox { ..dancer, y: dancer.y + dancer.height, height: 0.0 }
        expect is_within(feet, floor)
      }
    }
  }
}

fn middle(box: BoundingBox) -> F64 { box.x + box.width / 2.0 }

test "the review and the invitations fit a small phone" {
  set_time_limit(5m)
  tab = open_review(perfect_tea)
  tab.resize(360, 640)
  expect not tab.overflows_horizontally(css("html"))
  tab.click("All parties")
  expect not tab.overflows_horizontally(css("html"))
}
