import test_tabs { BoundingBox, BrowserTab, css, open_tab, wait }
import ./room/floor_plan { Point }

// At this tea, in the order of their chairs, with what each offers and then hopes for:
//   Elsa painting, tea     Otto stars, tea       Quinn tea, painting    Ada tea, stars
//   Lola painting, music   Parisa music, stars   Hugo music, painting   Femi stars, music
// So the couples are Elsa and Quinn, Otto and Ada, Lola and Hugo, and Parisa and Femi.
pub const tea_address = "/?party=tea&seed=1"

// Its seating at first, and once Elsa and Parisa have changed tables after the fourth turn.
pub const first_seating = "Elsa Otto Quinn Ada Lola Parisa Hugo Femi"
pub const second_seating = "Parisa Otto Quinn Ada Lola Elsa Hugo Femi"

pub fn open_tea() -> BrowserTab { open_muted(tea_address) }

pub fn open_contest(party: Str = "tea") -> BrowserTab {
  open_muted("/?party={party}&seed=1&rival=true")
}

// Sound needs a real browser, which is much slower than the simulated one.
pub fn open_muted(address: Str, browser: Str = "tab") -> BrowserTab {
  tab = open_tab(address, browser: browser)
  tab.set_frame_rate(10)
  if tab.attribute("Mute", "aria-pressed") == "false" { tab.click("Mute") }
  tab
}

pub fn switch_off_clock(tab: BrowserTab) {
  tab.click("Help and settings")
  tab.click("Keep the pictures up until my next pick")
  tab.click("Back to the party")
}

// Takes some steps, and then puts the tab back as it was, as though another had saved them without
// its hearing. Returns the diary that has them.
pub fn miss_a_save(tab: BrowserTab, steps: fn()) -> Text? {
  earlier = tab.stored(:local, "diary")
  steps()
  later = tab.stored(:local, "diary")
  tab.store(:local, "diary", earlier)
  tab.reload()
  tab.store(:local, "diary", later, is_heard: false)
  later
}

pub fn introduce(tab: BrowserTab, first: Str, second: Str) {
  tab.click(first)
  tab.click(second)
}

// Plays each turn, and waits out its bubbles and any swap.
pub fn play(tab: BrowserTab, picks: [(Str, Str)]) {
  for (first, second) in picks {
    introduce(tab, first, second)
    wait(8s)
  }
}

// Takes each of your turns in a contest, and waits out any of Winnie's, and any swaps.
pub fn contend(tab: BrowserTab, picks: [(Str, Str)]) {
  for (first, second) in picks {
    introduce(tab, first, second)
    while headline(tab) is not "Who's next?" | "Everyone is dancing!" { wait(1s) }
  }
}

pub fn headline(tab: BrowserTab) -> Text { tab.texts(css(".headline")).join("") }

// A contest's scores, its turns and whose turn it is.
pub fn board(tab: BrowserTab) -> Text { tab.texts(css(".scoreboard :is(span, strong)")).join(", ") }

// The guests whose pictures are showing, in the order of their chairs.
pub fn speakers(tab: BrowserTab) -> Text {
  tab.texts(css(".attendee:has(.bubble) .place-card")).join(" ")
}

// The guests who aren't dancing, in the order of their chairs.
pub fn seating(tab: BrowserTab) -> Text { tab.texts(css(".place-card")).join(" ") }

pub const perfect_tea: [(Str, Str)] = [
  ("Elsa", "Ada"), ("Quinn", "Elsa"), ("Otto", "Ada"), ("Lola", "Hugo"), ("Femi", "Parisa"),
]

pub const muddled_tea: [(Str, Str)] = [
  ("Elsa", "Ada"),      // 1. Bad luck, and a near match at a first look.
  ("Lola", "Quinn"),    // 2. Bad luck, but now Elsa and Quinn have both been heard.
  ("Otto", "Quinn"),    // 3. Forgets Ada, for a near match.
  ("Parisa", "Elsa"),   // 4. Asks Elsa again. Then Elsa and Parisa change tables.
  ("Quinn", "Parisa"),  // 5. Forgets Elsa, and goes to the chair that she had.
  ("Ada", "Elsa"),      // 6. Forgets Otto, for a near match.
  ("Elsa", "Ada"),      // 7. Forgets Quinn, for the same near match.
  ("Lola", "Hugo"),     // 8. A lucky match. Then Elsa and Otto change tables.
  ("Parisa", "Femi"),   // 9. A match with the only stranger left.
  ("Quinn", "Elsa"),    // 10. Remembered.
  ("Otto", "Ada"),      // 11. Remembered.
]

// The same near match ten times over, and then the four couples.
pub const stubborn_tea: List<(Str, Str)> = List<(Str, Str)>.filled(10, ("Elsa", "Ada"))
  + [("Elsa", "Quinn"), ("Otto", "Ada"), ("Lola", "Hugo"), ("Parisa", "Femi")]

// Your turns in two contests at this tea.
pub const drawn_tea: [(Str, Str)] = [("Elsa", "Otto"), ("Hugo", "Lola"), ("Parisa", "Femi")]

pub const lost_tea: [(Str, Str)] = [
  ("Elsa", "Lola"), ("Ada", "Quinn"), ("Elsa", "Quinn"), ("Femi", "Hugo"),
]

// Plays your turns at the tea, and asks for the review.
pub fn open_review(picks: [(Str, Str)], has_rival: Bool = false) -> BrowserTab {
  tab = if has_rival { open_contest() } else { open_tea() }
  if has_rival { contend(tab, picks) } else { play(tab, picks) }
  tab.click("Hear from Aunt Tilly")
  tab
}

// Where on the floor plan a guest is drawn.
pub fn place(tab: BrowserTab, name: Str) -> Point {
  style = style_of(tab, "[data-guest={name}]")
  Point { x: number_in(style, "--x"), y: number_in(style, "--y") }
}

pub fn style_number(tab: BrowserTab, selector: Str, property: Str) -> F64 {
  number_in(style_of(tab, selector), property)
}

fn style_of(tab: BrowserTab, selector: Str) -> Text {
  tab.attribute(css(selector), "style") else panic("no style")
}

fn number_in(style: Str, property: Str) -> F64 {
  (_, rest) = style.cut_text("{property}:")
  (value, _) = (rest else panic("no such property")).cut(';')
  value.replace("%", "").trim().to_float() else panic("no number")
}

pub fn is_within(box: BoundingBox, frame: BoundingBox) -> Bool {
  frame.x <= box.x
    and box.x + box.width <= frame.x + frame.width
    and frame.y <= box.y
    and box.y + box.height <= frame.y + frame.height
}
