import test_tabs { BrowserTab, css, wait }
import ../helpers {
  headline, introduce, muddled_tea, open_muted, perfect_tea, place, play, seating, style_number,
}
import ../room/floor_plan { Point }
import ../rules/party { Party }

with test_tabs

fn open_upright(party: Str) -> BrowserTab {
  tab = open_muted("/?party={party}&seed=1")
  tab.resize(375, 667)
  tab
}

fn turn_phone_at_wedding() -> BrowserTab {
  tab = open_upright("wedding")
  play(tab, [("Elsa", "Otto")])
  tab.set_frame_rate(50)
  tab.resize(667, 375)
  tab
}

fn is_moving(tab: BrowserTab) -> Bool { headline(tab) == "The tables are being moved." }

// To within one of the fifty frames in a second.
fn expect_move_to_take(time: Duration, tab: BrowserTab) {
  wait(time - 40ms)
  expect is_moving(tab)
  wait(60ms)
  expect not is_moving(tab)
}

// The guests who are level with this one, from left to right.
fn row_of(tab: BrowserTab, name: Str) -> Text {
  tab.texts(css(".place-card"))
    .filter(other => place(tab, other).y == place(tab, name).y)
    .sorted_by(other => place(tab, other).x)
    .join(" ")
}

const upright_row = "Hugo Femi Jun Iris Rosa Milo"
const sideways_row = "Elsa Otto Quinn Ada Lola Parisa Hugo Femi Jun"

test "turning a phone doesn't move Hugo to the first row in an instant" {
  tab = turn_phone_at_wedding()
  expect place(tab, "Hugo").y > place(tab, "Elsa").y
    and place(tab, "Hugo").x == place(tab, "Elsa").x
}

test "the tables take a second and a half, in which nobody is picked and no turn is spent" {
  tab = turn_phone_at_wedding()
  diary = tab.stored(:local, "diary")
  wait(750ms)
  expect row_of(tab, "Hugo") == "Hugo Femi Jun" and place(tab, "Hugo").x > place(tab, "Quinn").x
  tab.press("h")
  tab.click("Ada")
  expect tab.count(css(".bubble")) == 0

  expect_move_to_take(750ms, tab)
  expect row_of(tab, "Hugo") == sideways_row and tab.stored(:local, "diary") == diary
  tab.press("h")
  expect tab.count(css("[data-guest=Hugo] .bubble")) == 1 and tab.is_visible("1 turn")
}

test "the tables wait behind the help" {
  tab = turn_phone_at_wedding()
  wait(500ms)
  tab.click("Help and settings")
  midway = places(tab)
  wait(1m)
  tab.press("escape")
  expect places(tab) == midway
  expect_move_to_take(1s, tab)
}

test "the tables wait while the tab is hidden" {
  tab = turn_phone_at_wedding()
  wait(500ms)
  tab.hide()
  midway = places(tab)
  wait(1m)
  expect places(tab) == midway

  // The frame that a tab draws as it comes back counts for a tenth of a second, as in a walk.
  tab.show()
  expect_move_to_take(900ms, tab)
}

test "a phone that's turned behind the help has its whole move afterward" {
  tab = open_upright("wedding")
  tab.set_frame_rate(50)
  tab.click("Elsa")
  tab.click("Help and settings")
  tab.resize(667, 375)
  wait(1m)
  tab.press("escape")
  expect row_of(tab, "Hugo") == upright_row
  expect_move_to_take(1500ms, tab)
}

test "if the phone is turned back midway, the tables return from where they are" {
  tab = turn_phone_at_wedding()
  wait(750ms)
  midway = places(tab)
  tab.resize(375, 667)
  expect places(tab) == midway
  expect_move_to_take(750ms, tab)
  expect row_of(tab, "Hugo") == upright_row
}

test "pictures stay with their guests during a move, and then have the rest of their time" {
  tab = open_upright("tea")
  tab.set_frame_rate(50)
  introduce(tab, "Elsa", "Otto")
  wait(1s)
  tab.resize(667, 375)

  // A pick would otherwise end the introduction.
  tab.press("h")
  their_bubbles = css(":is([data-guest=Elsa], [data-guest=Otto]) .bubble")
  wait(750ms)
  expect tab.count(their_bubbles) == 2
  expect_move_to_take(750ms, tab)
  expect headline(tab) == "Elsa and Otto discuss the weather."
  wait(2940ms)
  expect tab.count(their_bubbles) == 2
  wait(100ms)
  expect tab.count(css(".bubble")) == 0
}

test "two guests who are changing tables finish their walk once the tables have stopped" {
  tab = open_upright("tea")
  play(tab, muddled_tea[..3])
  tab.set_frame_rate(50)
  introduce(tab, "Parisa", "Elsa")
  wait(5900ms)
  tab.resize(667, 375)
  expect_move_to_take(1500ms, tab)

  // They're still halfway between their chairs, which are now at 91 and 737.
  for name in ["Elsa", "Parisa"] { expect (place(tab, name).x - 414.0).abs() < 20.0 }
  wait(900ms)
  expect tab.texts(css(".walking .place-card")) == ["Elsa", "Parisa"]
  wait(200ms)
  expect row_of(tab, "Elsa") == "Parisa Otto Quinn Ada Lola Elsa Hugo Femi"
  expect seating(tab) == row_of(tab, "Elsa") and headline(tab) == "Who's next?"
}

test "the supper's tables need no move, so its clock and its picks go on" {
  tab = open_upright("supper")
  tab.click("Elsa")
  tab.resize(667, 375)
  expect not is_moving(tab) and place(tab, "Elsa").x == 149.0
  tab.click("Otto")
  expect tab.is_visible("1 turn")
}

test "before the first chat and after the last dance begins, the tables are rearranged at once" {
  tab = open_upright("tea")
  expect row_of(tab, "Elsa") == "Elsa Otto Quinn Ada"
  tab.resize(667, 375)
  expect row_of(tab, "Elsa") == seating(tab) and not is_moving(tab)
  play(tab, perfect_tea)
  tab.resize(375, 667)
  expect headline(tab) == "Everyone is dancing!" and style_number(tab, ".stage", "--width") == 500.0
}

test "an evening that's reloaded or opened starts in the arrangement that suits the window" {
  tab = turn_phone_at_wedding()
  tab.reload()
  expect row_of(tab, "Hugo") == sideways_row and not is_moving(tab)
  tab.click("Leave the party")
  tab.resize(375, 667)
  tab.click("Carry on at The big wedding")
  expect row_of(tab, "Hugo") == upright_row and not is_moving(tab)
}

test "a move goes on undisturbed while a second window plays the same evening" {
  tab = turn_phone_at_wedding()
  other = open_muted("/?party=wedding&seed=1")
  other.click("Hugo")
  expect tab.count(css("[data-guest=Hugo] .bubble")) == 1 and not is_moving(other)
  expect_move_to_take(1500ms, tab)
}

type Event = resize(Frame) | pick(u8) | watch | open_help | hide_tab
type Events = List<Event> where it.size <= 6

table Frame | width: Int | height: Int {
  upright   | 375        | 667
  sideways  | 667        | 375
  square    | 500        | 500
  narrow    | 499        | 500
}

test "in an evening in play, whatever the window does, no guest jumps to another row or column" (
  party: Party,
  events: Events,
) {
  set_time_limit(5m)
  tab = open_upright(party.name)
  names = tab.texts(css(".place-card"))
  tab.click("Elsa")

  var before = places(tab)
  for event in [Event.resize(:sideways)] + events {
    match event {
      :resize(frame) => tab.resize(frame.width, frame.height)
      :pick(guest) => tab.press(names[Int(guest) % names.size].first_bytes(1).lower_ascii())
      :watch => {}
      :open_help => {
        tab.click("Help and settings")
        wait(5s)
        tab.press("escape")
      }
      :hide_tab => {
        tab.hide()
        wait(5s)
        expect places(tab) == before
        tab.show()
      }
    }

    // The garden may be rescaled at once, and a tab draws a frame as it comes back.
    if event is :resize(_) {
      rescaled = places(tab)
      expect_same_rows_and_columns(before, rescaled)
      before = rescaled
    } else if event == :hide_tab {
      expect_small_steps(edit before, tab)
    }

    for _ in 0..4 {
      wait(100ms)
      expect_small_steps(edit before, tab)
    }
  }
}

// Where each guest who isn't dancing is drawn.
fn places(tab: BrowserTab) -> Map<Text, Point> {
  Map.of(tab.texts(css(".place-card")), name => (name, place(tab, name)))
}

fn expect_same_rows_and_columns(before: Map<Text, Point>, after: Map<Text, Point>) {
  for name, was in before {
    for other, other_was in before {
      (now, other_now) = (after[name], after[other])
      expect (was.x < other_was.x) == (now.x < other_now.x)
      expect (was.y < other_was.y) == (now.y < other_now.y)
    }
  }
}

// In a tenth of a second, nobody goes as far as the next chair, or a third of the way to the next
// row.
fn expect_small_steps(edit before: Map<Text, Point>, tab: BrowserTab) {
  after = places(tab)
  for name, now in after {
    expect (now.x - before[name].x).abs() < 98.0 and (now.y - before[name].y).abs() < 76.0
  }

  before = after
}
