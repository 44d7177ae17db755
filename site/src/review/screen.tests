import test_tabs { css }
import ../helpers { muddled_tea, open_review, perfect_tea }

with test_tabs

test "the review counts matches, bad luck and forgetting apart" {
  tab = open_review(muddled_tea)
  expect tab.is_focused(css("h1")) and tab.is_visible("Aunt Tilly puts down her knitting")
  expect tab.texts(css("dt")) == ["Matches", "Bad luck", "Forgetting"]
  expect tab.texts(css("dd")) == ["4", "2", "5"]
  expect tab.is_visible(
    "You took 11 turns. Meeting the guests in the same order, she'd have taken 7."
  )
}

test "near matches are listed with the most tempting first" {
  tab = open_review(muddled_tea)
  expect tab.texts(css(".temptation h3")) == ["Elsa and Ada", "Otto and Quinn"]
  expect tab.texts(css(".temptation strong")) == ["twice", "once"]
  expect tab.texts(css(".temptation .when")) == ["Turns 6, 7", "Turn 3"]
  expect tab.is_visible("Elsa hoped for tea, and Ada offered just that.")
  expect tab.is_visible("But Ada hoped for stars, and Elsa offered painting.")
  expect tab.attribute(css(".temptation:first-child .fits .picture"), "data-thing") == "tea"
  expect tab.attribute(css(".temptation:first-child .fails .picture"), "data-thing") == "stars"
}

test "an evening with only bad luck has nothing held against it" {
  tab = open_review(perfect_tea)
  expect tab.texts(css("dd")) == ["4", "1", "0"]
  expect tab.is_visible("“You didn't forget a thing. You'll make a fine aunt.”")
  expect tab.is_visible("None. You never went back to a guest who was only half right.")
}
