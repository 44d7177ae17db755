import test_tabs { BrowserTab, css, wait }
import ../helpers {
  contend, drawn_tea, headline, introduce, lost_tea, open_contest, open_review, play, seating,
}

with test_tabs

fn introductions(tab: BrowserTab) -> List<Text> {
  List.filled_by(tab.count(css(".stripe")), at => {
    tab.click(css("#turn-{at + 1}"))
    tab.texts(css(".picks"))[0]
  })
}

test "a draw, in which Winnie's couples were never knowable on a turn of yours" {
  tab = open_review(drawn_tea, has_rival: true)
  expect tab.texts(css("h1")) == ["It's a draw, 2 to 2. Aunt Tilly puts down her knitting"]
  expect tab.texts(css("dd")) == ["2", "1", "0"]
  expect tab.texts(css(".comparison")) == ["You let none of Winnie's couples slip."]
  expect tab.texts(css(".stripe.winnies")) == ["2", "3", "4"]
  expect introductions(tab) == [
    "You introduced Elsa to Otto.",
    "Winnie introduced Quinn to Elsa.",
    "Winnie introduced Ada to Otto.",
    "Winnie introduced Lola to Parisa.",
    "You introduced Hugo to Lola.",
    "You introduced Parisa to Femi.",
  ]
  expect tab.texts(css(".wait")) == [
    "Matched by Winnie on turn 2",
    "Matched by Winnie on turn 3",
    "Matched by you at once, on turn 5",
    "Knowable on turn 5, matched by you on 6",
  ]
  expect tab.count(css(".band")) == 2
}

test "a loss, in which three couples were let slip" {
  tab = open_review(lost_tea, has_rival: true)
  expect tab.texts(css(".result")) == ["You lose, 1 to 3."]
  expect tab.texts(css("dd")) == ["1", "1", "2"]
  expect tab.texts(css(".comparison")) == ["You let 3 of Winnie's couples slip."]
  expect tab.texts(css(".opinion")) == ["“You have a kind heart, and a memory like lace.”"]
  expect tab.is_visible("Turn 3 of 9")
    and tab.texts(css(".remark"))
      == ["Ada needed Otto, who offered stars and hoped for tea on turn 2."]
  expect tab.texts(css(".stripe:has(.bobble)")) == ["3", "6", "7"]
  expect tab.is_visible("She knitted a stripe for each turn. A match was knowable on 3 of yours.")
  expect tab.texts(css(".temptation :is(h3, strong)")) == ["Femi and Hugo", "once"]
  expect tab.texts(css(".wait")) == [
    "Knowable on turn 3, matched by Winnie on 4",
    "Knowable on turn 3, matched by you on 6",
    "Knowable on turn 6, matched by Winnie on 8",
    "Knowable on turn 6, matched by Winnie on 9",
  ]
  expect tab.texts(css(".couple:has(.heart.winnies) h3"))
    == ["Otto and Ada", "Lola and Hugo", "Parisa and Femi"]
  expect introductions(tab).filter(words => words.starts_with("Winnie")) == [
    "Winnie introduced Otto to Quinn.",
    "Winnie introduced Otto to Ada.",
    "Winnie introduced Parisa to Hugo.",
    "Winnie introduced Lola to Hugo.",
    "Winnie introduced Parisa to Femi.",
  ]
}

test "a win, in a contest that was left and carried on" {
  tab = open_contest()
  play(tab, [("Elsa", "Quinn")])
  tab.click("Leave the party")
  tab.click(css(".evening a"))
  introduce(tab, "Otto", "Lola")
  wait(8s)
  expect headline(tab) == "Winnie scores! Ada and Otto are off to dance."
  wait(5s)
  expect headline(tab) == "Winnie misses. Parisa and Hugo discuss the weather."

  // That was the fourth turn, but the four singles share a table.
  wait(3500ms)
  expect headline(tab) == "Who's next?" and seating(tab) == "Lola Parisa Hugo Femi"
  contend(tab, [("Lola", "Hugo"), ("Parisa", "Femi")])
  tab.click("Hear from Aunt Tilly")
  expect tab.texts(css(".result")) == ["You win, 3 to 1."]
  expect tab.texts(css(".wait")) == [
    "You found them by luck on turn 1",
    "Matched by Winnie on turn 3",
    "Matched by you at once, on turn 5",
    "Knowable on turn 5, matched by you on 6",
  ]
}

test "one of Winnie's turns has a replay, but no verdict and nothing knowable" {
  tab = open_review(lost_tea, has_rival: true)
  judgments = css(".verdict, .remark, .knowable li, .nothing, .halo, .threads path")
  expect tab.count(judgments) == 10
  tab.click("Turn 4: Winnie's turn")
  expect tab.count(judgments) == 0 and tab.is_visible("They were a match.")
  expect tab.texts(css(".recalled:has(.order) .place-card")) == ["Otto", "Ada"]
  expect tab.texts(css(".recalled:has(.unheard) .place-card")) == ["Parisa", "Hugo", "Femi"]
  expect tab.has_text(css("figcaption"), "when Winnie made her second pick")
  tab.click("Next turn")
  expect tab.is_visible("They weren't a match.")
}

test "playing again and inviting a friend both lead to contests" {
  tab = open_review(drawn_tea, has_rival: true)
  tab.click("Invite a friend")
  expect tab.copied() is some(link) and link.ends_with("/?party=tea&seed=1&rival=true")
  tab.click("Play again")
  expect tab.address().ends_with("&rival=true") and not tab.address().contains("seed=1&")
  expect tab.is_visible("0 turns") and tab.is_visible("Winnie 0")
}
