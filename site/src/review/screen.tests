import test_tabs { css }
import ../helpers { muddled_tea, open_muted, open_review, perfect_tea, play, stubborn_tea }

with test_tabs

test "the evening in README.md goes as it says" {
  tab = open_review([
    ("Elsa", "Ada"), ("Otto", "Quinn"), ("Elsa", "Quinn"), ("Otto", "Ada"), ("Lola", "Hugo"),
    ("Parisa", "Femi"),
  ])

  expect tab.texts(css("dd")) == ["4", "1", "1"]
  expect tab.texts(css(".opinion, .comparison, .remark")) == [
    "“Very nearly perfect, dear. I did say nearly.”",
    "You took 6 turns. Meeting the guests in the same order, she'd have taken 5.",
    "Otto needed Ada, who offered tea and hoped for stars on turn 1.",
  ]
}

test "the review counts matches, bad luck and forgetting apart" {
  tab = open_review(muddled_tea)
  expect tab.is_focused(css("h1")) and tab.is_visible("Aunt Tilly puts down her knitting")
  expect tab.texts(css("dt")) == ["Matches", "Bad luck", "Forgetting"]
  expect tab.texts(css("dd")) == ["4", "2", "5"]
  expect tab.is_visible(
    "You took 11 turns. Meeting the guests in the same order, she'd have taken 7."
  )
}

test "near matches are listed with the most tempting first" {
  tab = open_review(muddled_tea)
  expect tab.texts(css(".temptation h3")) == ["Elsa and Ada", "Otto and Quinn"]
  expect tab.texts(css(".temptation strong")) == ["twice", "once"]
  expect tab.texts(css(".temptation .when")) == ["Turns 6, 7", "Turn 3"]
  expect tab.is_visible("Elsa hoped for tea, and Ada offered just that.")
  expect tab.is_visible("But Ada hoped for stars, and Elsa offered painting.")
  expect tab.attribute(css(".temptation:first-child .fits .picture"), "data-thing") == "tea"
  expect tab.attribute(css(".temptation:first-child .fails .picture"), "data-thing") == "stars"
}

test "an evening with only bad luck has nothing held against it" {
  tab = open_review(perfect_tea)
  expect tab.texts(css("dd")) == ["4", "1", "0"]
  expect tab.is_visible("“You didn't forget a thing. You'll make a fine aunt.”")
  expect tab.is_visible("None. You never went back to a guest who was only half right.")
}

test "the wedding's review reasons about all eighteen guests" {
  set_time_limit(120s)
  tab = open_muted("/?party=wedding&seed=1")
  play(tab, [
    ("Elsa", "Otto"),   // Bad luck.
    ("Iris", "Quinn"),  // Forgets Elsa.
    ("Iris", "Elsa"),   // Remembered. The next seven are lucky.
    ("Otto", "Dev"), ("Quinn", "Bruno"), ("Ada", "Parisa"), ("Lola", "Greta"),
    ("Hugo", "Jun"), ("Femi", "Rosa"), ("Milo", "Cleo"),
    ("Nia", "Kofi"),  // The only two left.
  ])

  tab.click("Hear from Aunt Zora")
  expect tab.texts(css("dd")) == ["9", "1", "1"]
  expect tab.texts(css(".stripe:has(.bobble)")) == ["2", "3", "11"]
  expect tab.texts(css(".knowable li")) == ["Knowable: Elsa and Iris"]
  expect tab.count(css(".unheard")) == 15 and tab.count(css(".couple")) == 9
  tab.click("Turn 11: Worked out")
  expect tab.texts(css(".knowable li")) == ["Knowable: Nia and Kofi"]
}

test "a supper without a miss is luck until the last couple, and is the supper's best" {
  tab = open_muted("/?party=supper&seed=1")
  play(tab, [
    ("Elsa", "Parisa"), ("Otto", "Milo"), ("Quinn", "Iris"), ("Ada", "Rosa"), ("Lola", "Jun"),
    ("Hugo", "Femi"),
  ])

  tab.click("Hear from Aunt Vera")
  for turn in 1..=5 { expect tab.is_visible("Turn {turn}: Good luck") }
  expect tab.is_visible("Turn 6: Worked out")
  expect tab.texts(css(".comparison"))
    == ["You took 6 turns. Meeting the guests in the same order, she'd have taken 6 too."]

  tab.click("All parties")
  expect tab.texts(css("li.at-supper .best")) == ["Best: forgot nothing in 6 turns"]
  expect tab.count(css(".best")) == 1
}

test "a near match that's tried ten times is bad luck once, and then a temptation" {
  tab = open_review(stubborn_tea)
  expect tab.texts(css("dd")) == ["4", "1", "9"]
  expect tab.texts(css(".opinion, .comparison")) == [
    "“Well, they all found each other in the end.”",
    "You took 14 turns. Meeting the guests in the same order, she'd have taken 5.",
  ]
  expect tab.texts(css(".temptation :is(h3, .when, strong)"))
    == ["Elsa and Ada", "Turns 2, 3, 4, 5, 6, 7, 8, 9, 10", "9 times"]
}
