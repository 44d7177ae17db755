import test_tabs { BrowserTab, css, wait }
import ./helpers { across, down, open_muted, play }

with test_tabs

fn open_upright(party: Str) -> BrowserTab {
  tab = open_muted("/?party={party}&seed=1")
  tab.resize(375, 667)
  tab
}

test "turning a phone doesn't move Hugo to the first row in an instant" {
  tab = open_upright("wedding")
  play(tab, [("Elsa", "Otto")])
  tab.resize(667, 375)
  expect down(tab, "Hugo") > down(tab, "Elsa") and across(tab, "Hugo") == across(tab, "Elsa")
}
