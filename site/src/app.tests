import test_tabs { BrowserTab, css, open_tab }
import ./helpers { introduce, open_contest, open_muted, open_review, perfect_tea, tea_address }

with test_tabs

test "each invitation leads to its own party, and there's a way back" {
  tab = open_tab("/")
  for (link, guests) in [
    ("Start with tea", 8), ("Stay for supper", 12), ("Brave the wedding", 18),
  ] {
    tab.click(link)
    expect tab.count(css(".pick")) == guests
    tab.click("Leave the party")
    expect tab.is_visible("The Aunts Remember Everyone")
  }
}

test "each invitation also offers the same guests as a contest" {
  tab = open_tab("/")
  for (link, party) in [
    ("Start with tea", "Afternoon tea"), ("Stay for supper", "Garden supper"),
    ("Brave the wedding", "The big wedding"),
  ] {
    alone = tab.attribute(link, "href") else panic("no link")
    tab.click("Take on Cousin Winnie at {party}")
    expect tab.address() == "/{alone}&rival=true" and tab.is_visible("Your turn")
    tab.click("Leave the party")
  }
}

test "an address that names no real party shows the invitations" {
  for address in ["/?party=rave&seed=1", "/?party=tea", "/?party=tea&seed=soon"] {
    expect open_tab(address).is_visible("Start with tea")
  }
}

test "playing again starts a new evening with other guests" {
  tab = open_review(perfect_tea)
  tab.click("Play again")
  expect tab.is_visible("0 turns") and tab.count(css(".seated")) == 8
  expect not tab.address().ends_with(tea_address)
}

test "starting over is a new evening, even if the last one was opened in another tab" {
  home = open_tab("/")
  play_a_turn_in_another_tab(home, "Start with tea")
  home.click("Start over at Afternoon tea")
  expect home.is_visible("0 turns")
}

test "every link to a new evening leads to one, however often it's followed" {
  (address, first_link, later_link) = each(
    ("/", "Start with tea", "Start over at Afternoon tea"),
    ("/", "Stay for supper", "Start over at Garden supper"),
    ("/", "Brave the wedding", "Start over at The big wedding"),
    ("/", "Take on Cousin Winnie at Afternoon tea", "Take on Cousin Winnie at Afternoon tea"),
    ("{tea_address}&review=true", "Play again", "Play again"),
  )

  tab = open_review(perfect_tea)
  tab.visit(address)
  for link in [first_link, later_link, later_link] { play_a_turn_in_another_tab(tab, link) }
}

fn play_a_turn_in_another_tab(from: BrowserTab, link: Str) {
  address = from.attribute(link, "href") else panic("no link")
  tab = open_muted("/{address}")
  expect tab.is_visible("0 turns")
  names = tab.texts(css(".place-card"))
  introduce(tab, names[0], names[1])
  tab.close()
}

test "a friend's link is for the same party" {
  tab = open_review(perfect_tea)
  tab.click("Invite a friend")
  expect tab.is_visible("Link copied. Your friend will meet the same guests.")
  link = tab.copied() else panic("nothing was copied")
  expect link.starts_with("http") and link.ends_with(tea_address)
}

test "clicking at random breaks nothing" {
  set_time_limit(5m)
  open_review(perfect_tea).run_random_steps(30)
  open_muted("/?party=supper&seed=2").run_random_steps(60)
  open_contest().run_random_steps(40)
}
