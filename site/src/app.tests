import test_tabs { css, open_tab }
import ./helpers { open_review, perfect_tea, tea_address }

with test_tabs

test "each invitation leads to its own party, and there's a way back" {
  tab = open_tab("/")
  for (link, guests) in [
    ("Start with tea", 8), ("Stay for supper", 12), ("Brave the wedding", 18),
  ] {
    tab.click(link)
    expect tab.count(css(".pick")) == guests
    tab.click("Leave the party")
    expect tab.is_visible("The Aunts Remember Everyone")
  }
}

test "an address that names no real party shows the invitations" {
  for address in ["/?party=rave&seed=1", "/?party=tea", "/?party=tea&seed=soon"] {
    expect open_tab(address).is_visible("Start with tea")
  }
}

test "playing again starts a new evening with other guests" {
  tab = open_review(perfect_tea)
  tab.click("Play again")
  expect tab.is_visible("0 turns") and tab.count(css(".seated")) == 8
  expect not tab.address().ends_with(tea_address)
}

test "a friend's link is for the same party" {
  tab = open_review(perfect_tea)
  tab.click("Invite a friend")
  expect tab.is_visible("Link copied. Your friend will meet the same guests.")
  link = tab.copied() else panic("nothing was copied")
  expect link.starts_with("http") and link.ends_with(tea_address)
}
