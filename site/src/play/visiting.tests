import test_tabs { BrowserTab, css, open_tab, wait }
import ../helpers {
  contend, headline, introduce, miss_a_save, muddled_tea, open_muted, open_review, open_tea, place,
  play, seating, tea_address,
}

with test_tabs

test "a reload keeps the couples, the seating and the open chat" {
  tab = open_tea()
  play(tab, muddled_tea[..8])
  tab.click("Ada")
  elsas_place = place(tab, "Elsa").x
  tab.reload()
  expect tab.texts(css(".progress span")) == ["8 turns", "1 of 4 couples"]
  expect place(tab, "Elsa").x == elsas_place and tab.count(css("[data-guest=Ada] .bubble")) == 1
}

test "a swap that a reload interrupts is shown again from the start" {
  tab = open_tea()
  start = place(tab, "Elsa").x
  play(tab, muddled_tea[..3])
  introduce(tab, "Parisa", "Elsa")
  wait(6s)
  expect place(tab, "Elsa").x > start
  tab.reload()
  expect headline(tab) == "Elsa and Parisa are changing tables." and place(tab, "Elsa").x == start
}

test "a party that was left can be carried on from the invitations" {
  tab = open_tea()
  play(tab, [("Elsa", "Quinn")])
  tab.click("Leave the party")
  expect tab.count(css(".choices a")) == 4
  tab.click("Carry on at Afternoon tea")
  expect tab.texts(css(".progress span")) == ["1 turn", "1 of 4 couples"]
}

test "a finished party keeps its review, and puts its score on the invitation" {
  tab = open_review(muddled_tea)
  tab.reload()
  expect tab.texts(css("dd")) == ["4", "2", "5"]
  tab.click("All parties")
  expect tab.texts(css(".best")) == ["Best: forgot 5 times in 11 turns"]
  expect tab.count(css(".choices a")) == 3
}

test "the aunt says nothing before the end, even if the address asks" {
  tab = open_tab("{tea_address}&review=true")
  expect tab.count(css(".seated")) == 8 and tab.count(css(".scarf .stripe")) == 0
}

const review_address = "{tea_address}&review=true"

const the_couples: [(Str, Str)] = [
  ("Elsa", "Quinn"), ("Otto", "Ada"), ("Lola", "Hugo"), ("Parisa", "Femi"),
]

test "an evening that came by a review's address keeps its last dance, and then its review" {
  tab = open_muted(review_address)
  play(tab, the_couples)
  wait(1m)
  expect headline(tab) == "Everyone is dancing!"
  tab.click("Hear from Aunt Tilly")
  expect tab.texts(css("dd")) == ["4", "0", "0"]
  tab.reload()
  listed = open_tab("/")
  listed.click(css("section a"))
  for window in [tab, open_tab(review_address), listed] {
    expect window.texts(css("dd")) == ["4", "0", "0"]
  }
}

test "a contest that came by a review's address keeps its last dance after a skip" {
  tab = open_muted("{tea_address}&rival=true&review=true")
  contend(tab, the_couples[..2])
  introduce(tab, "Lola", "Parisa")
  wait(7500ms)
  expect headline(tab) == "Winnie scores! Hugo and Lola are off to dance."
  tab.click("Skip to my turn")
  wait(1m)
  expect headline(tab) == "Everyone is dancing!"
  tab.click("Hear from Aunt Tilly")
  expect tab.texts(css(".result")) == ["It's a draw, 2 to 2."]
}

test "Back returns to a review from the next evening, and isn't trapped by a review's address" {
  tab = open_review(the_couples)
  tab.click("Play again")
  tab.back()
  expect tab.texts(css("dd")) == ["4", "0", "0"] and tab.address() == review_address
  tab.visit("/?party=supper&seed=1&review=true")
  expect tab.address() == "/?party=supper&seed=1"
  tab.back()
  expect tab.texts(css("dd")) == ["4", "0", "0"]
}

// What the player may do before each match, and after the last.
type Detour = stay | reload | leave_and_come_back | use_another_tab
type Detours = List<Detour> where it.size == 5

test "however you came to an evening in play, the garden stays until you ask for the review" (
  has_rival: Bool,
  address_asks: Bool,
  detours: Detours,
) {
  set_time_limit(5m)
  address = "{tea_address}&rival={has_rival}&review={address_asks}"
  tab = open_muted(address)
  for at, detour in detours {
    if detour == :reload { tab.reload() }
    if detour == :leave_and_come_back {
      tab.click("Leave the party")
      tab.back()
    }

    if the_couples.get(at) is some(couple) {
      play(if detour == :use_another_tab { open_muted(address) } else { tab }, [couple])
    }

    expect tab.count(css(".garden")) == 1 and tab.count(css(".review")) == 0
  }

  expect headline(tab) == "Everyone is dancing!"
  tab.click("Hear from Aunt Tilly")
  expect tab.count(css(".garden")) == 0 and tab.count(css(".review")) == 1
}

test "two tabs at different parties both keep their place" {
  (tea, supper) = (open_tea(), open_tab("/?party=supper&seed=1"))
  introduce(tea, "Elsa", "Otto")
  introduce(supper, "Elsa", "Otto")
  for tab in [tea, supper] {
    tab.reload()
    expect tab.is_visible("1 turn")
  }
}

const seating_after_eight = "Parisa Elsa Quinn Ada Otto Femi"

test "a tab that was left behind at the same party catches up, and undoes nothing" {
  behind = open_tea()
  introduce(behind, "Elsa", "Ada")
  behind.hide()
  tab = open_tea()
  wait(8s)
  play(tab, muddled_tea[1..8])

  // Its bubbles were still showing, so it would take a step of its own with no click at all.
  behind.show()
  wait(8s)
  tab.reload()
  for window in [tab, behind] {
    expect window.is_visible("8 turns") and seating(window) == seating_after_eight
  }
}

test "two windows at the same party play one evening between them" {
  windows = [open_tea(), open_tea()]
  for at, (first, second) in muddled_tea[..8] {
    windows[at % 2].click(first)
    wait(100ms)
    windows[1 - at % 2].click(second)
    wait(8s)
  }

  for window in windows {
    expect window.is_visible("8 turns") and seating(window) == seating_after_eight
  }
}

test "a tab that hasn't heard of the later turns doesn't save over them" {
  tab = open_tea()
  play(tab, muddled_tea[..1])
  later = miss_a_save(tab, () => play(tab, muddled_tea[1..8]))
  expect tab.is_visible("1 turn")

  tab.click("Otto")
  expect tab.is_visible("8 turns") and seating(tab) == seating_after_eight
  expect tab.stored(:local, "diary") == later
}

test "a tab that's one pick behind doesn't save a miss over a match" {
  tab = open_tea()
  tab.click("Elsa")
  later = miss_a_save(tab, () => tab.click("Quinn"))

  tab.click("Otto")
  expect tab.stored(:local, "diary") == later
  expect headline(tab) == "A match! Elsa and Quinn are off to dance."
}

fn pick_in_turn(tab: BrowserTab, names: [Str]) {
  for name in names {
    tab.click(name)
    wait(600ms)
  }
}

// The other tab has a browser of its own here, so that the test can say when its save arrives.
test "however far two tabs have gone their own ways, both show the evening that's saved" {
  set_time_limit(120s)
  (tab, other) = (open_tea(), open_muted(tea_address, browser: "other"))
  pick_in_turn(tab, ["Elsa", "Otto", "Hugo"][..each(0..=3)])
  pick_in_turn(other, ["Lola", "Ada", "Femi"][..each(1..=3)])
  theirs = other.stored(:local, "diary")

  is_heard = each(true, false)
  tab.store(:local, "diary", theirs, is_heard: is_heard)
  if not is_heard { tab.click("Parisa") }
  expect tab.stored(:local, "diary") == theirs and tab.screen() == other.screen()
}

test "a damaged diary starts the evening afresh" {
  tab = open_tea()
  play(tab, [("Elsa", "Quinn")])
  tab.store(:local, "diary", "not a diary")
  tab.reload()
  expect tab.is_visible("0 turns")
}

test "the game goes on when nothing can be saved" {
  tab = open_tea()
  tab.set_storage_full(true)
  play(tab, [("Elsa", "Quinn"), ("Otto", "Ada")])
  expect tab.count(css(".dancing")) == 4
}
