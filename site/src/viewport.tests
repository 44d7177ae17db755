import test_tabs { BrowserTab, css, wait }
import ./helpers { across, down, number_in, open_muted, play }
import ./room/floor_plan { Point }
import ./rules/party { Party }

with test_tabs

fn open_upright(party: Str) -> BrowserTab {
  tab = open_muted("/?party={party}&seed=1")
  tab.resize(375, 667)
  tab
}

test "turning a phone doesn't move Hugo to the first row in an instant" {
  tab = open_upright("wedding")
  play(tab, [("Elsa", "Otto")])
  tab.resize(667, 375)
  expect down(tab, "Hugo") > down(tab, "Elsa") and across(tab, "Hugo") == across(tab, "Elsa")
}

type Event = resize(Frame) | pick(u8) | watch | open_help | hide_tab
type Events = List<Event> where it.size <= 6

table Frame | width: Int | height: Int {
  upright   | 375        | 667
  sideways  | 667        | 375
  square    | 500        | 500
  narrow    | 499        | 500
}

test "in an evening in play, whatever the window does, no guest jumps to another row or column" (
  party: Party,
  events: Events,
) {
  set_time_limit(5m)
  tab = open_upright(party.name)
  names = tab.texts(css(".place-card"))
  tab.click("Elsa")

  var before = places(tab)
  for event in [Event.resize(:sideways)] + events {
    match event {
      :resize(frame) => tab.resize(frame.width, frame.height)
      :pick(guest) => tab.press(names[Int(guest) % names.size].first_bytes(1).lower_ascii())
      :watch => {}
      :open_help => {
        tab.click("Help and settings")
        wait(5s)
        tab.press("escape")
      }
      :hide_tab => {
        tab.hide()
        wait(5s)
        expect places(tab) == before
        tab.show()
      }
    }

    // The garden may be rescaled at once, and a tab draws a frame as it comes back.
    if event is :resize(_) {
      rescaled = places(tab)
      expect_same_rows_and_columns(before, rescaled)
      before = rescaled
    } else if event == :hide_tab {
      expect_small_steps(edit before, tab)
    }

    for _ in 0..4 {
      wait(100ms)
      expect_small_steps(edit before, tab)
    }
  }
}

// Where each guest who isn't dancing is drawn.
fn places(tab: BrowserTab) -> Map<Text, Point> {
  var found = Map<Text, Point>()
  for name in tab.texts(css(".place-card")) {
    style = tab.attribute(css("[data-guest={name}]"), "style") else panic("no style")
    found[name] = Point { x: number_in(style, "--x"), y: number_in(style, "--y") }
  }

  found
}

fn expect_same_rows_and_columns(before: Map<Text, Point>, after: Map<Text, Point>) {
  for name, was in before {
    for other, other_was in before {
      (now, other_now) = (after[name], after[other])
      expect (was.x < other_was.x) == (now.x < other_now.x)
      expect (was.y < other_was.y) == (now.y < other_now.y)
    }
  }
}

// In a tenth of a second, nobody goes as far as the next chair, or a third of the way to the next
// row.
fn expect_small_steps(edit before: Map<Text, Point>, tab: BrowserTab) {
  after = places(tab)
  for name, now in after {
    expect (now.x - before[name].x).abs() < 98.0 and (now.y - before[name].y).abs() < 76.0
  }

  before = after
}
