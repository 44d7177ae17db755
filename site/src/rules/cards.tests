const baker = Card { offer: :cake, wish: :music }

test "two guests match only when both wishes are answered" {
  expect baker.answers(Card { offer: :music, wish: :cake })
  expect not baker.answers(Card { offer: :music, wish: :tea })
  expect not baker.answers(Card { offer: :tea, wish: :cake })
  expect not baker.answers(baker)
}

test "a near match answers just one wish, in either direction" {
  expect baker.nearly_answers(Card { offer: :music, wish: :tea })
  expect baker.nearly_answers(Card { offer: :tea, wish: :cake })
  expect not baker.nearly_answers(Card { offer: :music, wish: :cake })
}

test "sharing an offer or a wish isn't a near match" {
  expect not baker.nearly_answers(Card { offer: :cake, wish: :tea })
  expect not baker.nearly_answers(Card { offer: :tea, wish: :music })
}
