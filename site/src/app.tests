import test_tabs { BoundingBox, BrowserTab, css, open_tab, wait }
import ./helpers {
  introduce, is_within, open_contest, open_muted, open_review, open_tea, perfect_tea, play,
  tea_address,
}

with test_tabs

test "each invitation leads to its own party, and there's a way back" {
  tab = open_tab("/")
  for (link, guests) in [
    ("Start with tea", 8), ("Stay for supper", 12), ("Brave the wedding", 18),
  ] {
    tab.click(link)
    expect tab.count(css(".pick")) == guests
    tab.click("Leave the party")
    expect tab.is_visible("The Aunts Remember Everyone")
  }
}

test "each invitation also offers the same guests as a contest" {
  tab = open_tab("/")
  for (link, party) in [
    ("Start with tea", "Afternoon tea"), ("Stay for supper", "Garden supper"),
    ("Brave the wedding", "The big wedding"),
  ] {
    alone = tab.attribute(link, "href") else panic("no link")
    tab.click("Take on Cousin Winnie at {party}")
    expect tab.address() == "/{alone}&rival=true" and tab.is_visible("Your turn")
    tab.click("Leave the party")
  }
}

test "an address that names no real party shows the invitations" {
  for address in ["/?party=rave&seed=1", "/?party=tea", "/?party=tea&seed=soon"] {
    expect open_tab(address).is_visible("Start with tea")
  }
}

test "playing again starts a new evening with other guests" {
  tab = open_review(perfect_tea)
  tab.click("Play again")
  expect tab.is_visible("0 turns") and tab.count(css(".seated")) == 8
  expect not tab.address().ends_with(tea_address)
}

test "starting over is a new evening, even if the last one was opened in another tab" {
  home = open_tab("/")
  play_a_turn_in_another_tab(home, "Start with tea")
  home.click("Start over at Afternoon tea")
  expect home.is_visible("0 turns")
}

test "every link to a new evening leads to one, however often it's followed" {
  (address, first_link, later_link) = each(
    ("/", "Start with tea", "Start over at Afternoon tea"),
    ("/", "Stay for supper", "Start over at Garden supper"),
    ("/", "Brave the wedding", "Start over at The big wedding"),
    ("/", "Take on Cousin Winnie at Afternoon tea", "Take on Cousin Winnie at Afternoon tea"),
    ("{tea_address}&review=true", "Play again", "Play again"),
  )

  tab = open_review(perfect_tea)
  tab.visit(address)
  for link in [first_link, later_link, later_link] { play_a_turn_in_another_tab(tab, link) }
}

fn play_a_turn_in_another_tab(from: BrowserTab, link: Str) {
  address = from.attribute(link, "href") else panic("no link")
  tab = open_muted("/{address}")
  expect tab.is_visible("0 turns")
  names = tab.texts(css(".place-card"))
  introduce(tab, names[0], names[1])
  tab.close()
}

test "a friend's link is for the same party" {
  tab = open_review(perfect_tea)
  tab.click("Invite a friend")
  expect tab.is_visible("Link copied. Your friend will meet the same guests.")
  link = tab.copied() else panic("nothing was copied")
  expect link.starts_with("http") and link.ends_with(tea_address)
}

test "on a small phone, every guest and the whole caption are on the screen at once" {
  set_time_limit(5m)
  for party in ["tea", "supper", "wedding"] {
    tab = open_muted("/?party={party}&seed=1")
    tab.resize(360, 640)
    introduce(tab, "Elsa", "Femi")
    wait(1s)
    (room, caption) = (tab.bounding_box(css(".room")), tab.bounding_box(css("footer")))
    expect room.x >= 0.0 and room.x + room.width <= 360.5 and room.y >= 0.0
    expect room.y + room.height <= caption.y + 0.5 and caption.y + caption.height <= 640.0
    expect tab.bounding_box(css("footer [role=status]")).height <= caption.height
    expect tab.bounding_box("Elsa").width >= 44.0
  }
}

test "on a small phone that's on its side, the button to hear from the aunt is whole" {
  set_time_limit(5m)
  tab = open_tea()
  play(tab, perfect_tea)
  tab.resize(640, 360)
  (button, caption) = (tab.bounding_box("Hear from Aunt Tilly"), tab.bounding_box(css("footer")))
  expect button.y + button.height <= caption.y + caption.height
}

test "in a window that's both narrow and short, a near match's caption is whole" {
  set_time_limit(5m)
  tab = open_tea()
  window = resize(tab, 320, each(454, 480))
  introduce(tab, "Elsa", "Ada")
  wait(500ms)
  expect tab.texts(css("footer p")) == [
    "So close. Elsa is charmed, but Ada isn't.",
    "Elsa offers painting and hopes for tea. Ada offers tea and hopes for stars.",
  ]
  expect_all_in_sight(tab, window, bubbles: 2)
}

test "in a window that's both narrow and short, Winnie's chat is whole beside the button to skip" {
  set_time_limit(5m)
  (width, height) = each((320, 454), (375, 480), (412, 430))
  tab = open_contest()
  window = resize(tab, width, height)
  introduce(tab, "Elsa", "Lola")
  wait(5500ms)
  expect tab.texts(css("footer :is(p, button)")) == [
    "“I can name every star. I'd kill for a cup of tea.”",
    "Winnie hears that Otto offers stars and hopes for tea.",
    "Skip to my turn",
  ]
  expect_all_in_sight(tab, window, bubbles: 1)
  expect not tab.bounding_box("Skip to my turn").overlaps(tab.bounding_box(css("footer > [role]")))
}

fn resize(tab: BrowserTab, width: Int, height: Int) -> BoundingBox {
  tab.resize(width, height)
  BoundingBox { x: 0.0, y: 0.0, width: F64(width), height: F64(height) }
}

fn expect_all_in_sight(tab: BrowserTab, window: BoundingBox, bubbles: Int) {
  (panels, caption) = (tab.bounding_boxes(css(".pill, footer")), tab.bounding_box(css("footer")))
  expect is_within(caption, window)
  for box in tab.bounding_boxes(css("footer :is(p, button)")) { expect is_within(box, caption) }
  expect tab.count(css(".pick")) == 8 and tab.count(css(".bubble")) == bubbles
  for box in tab.bounding_boxes(css(".pick, .bubble")) {
    expect is_within(box, window) and not panels.any(panel => panel.overlaps(box))
  }
}

// Phones both ways up, with and without the browser's own bars, and then a tablet and a laptop.
const window_sizes: [(Int, Int)] = [
  (320, 568), (568, 320), (360, 640), (640, 360), (640, 280), (390, 844), (844, 300), (768, 1024),
  (1280, 720),
]

test "in any window, no control, caption or picture of the garden is cut off or covered" {
  set_time_limit(5m)
  tab = open_muted("/?party=wedding&seed=1")
  play(tab, List.filled(9, ("Otto", "Lola")))

  // Lola sits just below the count of turns, and her near match with Femi has a long caption.
  tab.click("Lola")
  expect_whole_in_any_window(tab)
  tab.click("Femi")
  expect_whole_in_any_window(tab)

  tab.visit(tea_address)
  play(tab, perfect_tea)
  expect_whole_in_any_window(tab)
}

test "in any window, a contest's guests, Winnie, both scores and whose turn it is are in sight" {
  set_time_limit(5m)
  tab = open_contest(party: each("tea", "supper", "wedding"))

  // Otto sits just below Winnie. The tables are moved once, for the tall windows.
  tab.click("Otto")
  for (width, height) in ([(667, 375)] + window_sizes).sorted_by(size => size.0 < size.1) {
    tab.resize(width, height)
    wait(1600ms)
    window = BoundingBox { x: 0.0, y: 0.0, width: F64(width), height: F64(height) }
    (winnie, guests) =
      (tab.bounding_box(css(".winnie .head ellipse")), tab.bounding_boxes(css(".pick")))
    panels = tab.bounding_boxes(css(".pill, footer"))
    for box in guests + [winnie] {
      expect is_within(box, window) and not panels.any(panel => panel.overlaps(box))
    }

    expect not tab.bounding_boxes(css(".bubble")).any(bubble => bubble.overlaps(winnie))
    figure = tab.bounding_box(css(".winnie"))
    expect not guests.any(guest => guest.overlaps(figure))
    for panel in panels { expect is_within(panel, window) }
    scoreboard = tab.bounding_box(css(".scoreboard"))
    for words in tab.bounding_boxes(css(".scoreboard :is(span, strong)")) {
      expect is_within(words, scoreboard)
    }
  }
}

test "in any window, the captions of a contest are whole" {
  set_time_limit(5m)
  tab = open_contest(party: "wedding")
  tab.click("Help and settings")
  tab.click("Keep the pictures up until my next pick")
  tab.click("Back to the party")
  introduce(tab, "Otto", "Ada")
  expect tab.is_visible("So close. Winnie waits until you pick a guest.")
  expect_whole_in_any_window(tab)
  wait(2s)
  tab.click("Otto")
  wait(4s)
  expect tab.is_visible("So close, Winnie. Elsa is charmed, but Quinn isn't.")
  expect_whole_in_any_window(tab)
}

test "in any window, the button to skip is in sight with the whole caption, and hides nothing" {
  set_time_limit(5m)

  // At this wedding, Winnie's chat with Parisa and her match with Quinn have very long captions.
  (address, first, second) =
    each(("party=tea&seed=1", "Elsa", "Lola"), ("party=wedding&seed=2258", "Iris", "Quinn"))

  tab = open_muted("/?{address}&rival=true")
  introduce(tab, first, second)
  wait(5500ms)
  expect_room_to_skip(tab, bubbles: 1)
  if address.contains("wedding") {
    wait(2s)
    expect tab.is_visible("Winnie scores! Parisa and Quinn are off to dance.")
    expect_room_to_skip(tab, bubbles: 2)
  }
}

fn expect_room_to_skip(tab: BrowserTab, bubbles: Int = 0) {
  for (width, height) in [(667, 375), (660, 700)] + window_sizes {
    // A reload puts the tables in their places, and starts her wait again.
    tab.resize(width, height)
    tab.reload()
    wait(300ms)
    window = BoundingBox { x: 0.0, y: 0.0, width: F64(width), height: F64(height) }
    (button, caption) = (tab.bounding_box("Skip to my turn"), tab.bounding_box(css("footer")))
    expect is_within(caption, window) and is_within(button, caption)
    expect not tab.overflows_horizontally("Skip to my turn")
    for words in tab.bounding_boxes(css("footer p")) {
      expect is_within(words, caption) and not words.overlaps(button)
    }

    expect tab.count(css(".bubble")) == bubbles
    for box in tab.bounding_boxes(css(".pick, .picture")) {
      expect is_within(box, window) and not box.overlaps(caption)
    }
  }
}

fn expect_whole_in_any_window(tab: BrowserTab) {
  wait(500ms)
  for (width, height) in window_sizes {
    window = resize(tab, width, height)
    (pills, caption) = (tab.bounding_boxes(css(".pill")), tab.bounding_box(css("footer")))
    for box in pills + [caption] { expect is_within(box, window) }
    for box in tab.bounding_boxes(css("footer :is(p, button)")) { expect is_within(box, caption) }
    if tab.count(css(".picture")) == 0 { continue }
    for picture in tab.bounding_boxes(css(".picture")) {
      expect is_within(picture, window) and not pills.any(pill => pill.overlaps(picture))
    }
  }
}

test "all through a move, the tables are in the window, and bubbles and dancers keep up" {
  set_time_limit(5m)
  (party, partner) = each(("tea", "Quinn"), ("wedding", "Iris"))
  tab = open_muted("/?party={party}&seed=1")
  tab.resize(320, 568)
  play(tab, [("Elsa", partner)])
  tab.click("Hugo")
  wait(1s)

  for (width, height) in [(568, 320), (320, 568)] {
    window = resize(tab, width, height)
    for _ in 0..8 {
      wait(200ms)
      for cloth in tab.bounding_boxes(css(".cloth")) { expect is_within(cloth, window) }
      (bubble, hugo) = (tab.bounding_box(css(".bubble")), tab.bounding_box("Hugo"))
      expect (middle(bubble) - middle(hugo)).abs() < 1.0
      expect (bubble.y + bubble.height - hugo.y).abs() < 5.0

      floor = tab.bounding_box(css(".boards"))
      for dancer in tab.bounding_boxes(css(".dancing")) {
        feet = BoundingBox { ..dancer, y: dancer.y + dancer.height, height: 0.0 }
        expect is_within(feet, floor)
      }
    }
  }
}

fn middle(box: BoundingBox) -> F64 { box.x + box.width / 2.0 }

test "the review and the invitations fit a small phone" {
  set_time_limit(5m)
  tab = open_review(perfect_tea)
  tab.resize(360, 640)
  expect not tab.overflows_horizontally(css("html"))
  tab.click("All parties")
  expect not tab.overflows_horizontally(css("html"))
}

test "clicking at random breaks nothing" {
  set_time_limit(5m)
  open_review(perfect_tea).run_random_steps(30)
  open_muted("/?party=supper&seed=2").run_random_steps(60)
  open_contest().run_random_steps(40)
}
