import test_tabs { BrowserTab, css, open_tab, wait }

// At this tea, in the order of their chairs, with what each offers and then hopes for:
//   Elsa painting, tea     Otto stars, tea       Quinn tea, painting    Ada tea, stars
//   Lola painting, music   Parisa music, stars   Hugo music, painting   Femi stars, music
// So the couples are Elsa and Quinn, Otto and Ada, Lola and Hugo, and Parisa and Femi.
pub const tea_address = "/?party=tea&seed=1"

pub fn open_tea() -> BrowserTab {
  tab = open_tab(tea_address)
  tab.set_frame_rate(10)
  tab
}

pub fn introduce(tab: BrowserTab, first: Str, second: Str) {
  tab.click(first)
  tab.click(second)
}

// Plays each turn, and waits out its bubbles and any swap.
pub fn play(tab: BrowserTab, picks: [(Str, Str)]) {
  for (first, second) in picks {
    introduce(tab, first, second)
    wait(8s)
  }
}

pub fn headline(tab: BrowserTab) -> Text { tab.texts(css(".headline")).join("") }
