import ./helpers { sample_chat, sample_turns }
import ./party { Guest }

fn last_verdict(picks: [(Guest, Guest)]) -> Verdict {
  turns = sample_turns(picks)
  judge(turns[..turns.size - 1], turns[turns.size - 1])
}

test "two strangers who don't fit are bad luck" {
  expect last_verdict([(0, 2)]) == :unlucky
  expect last_verdict([(0, 2), (4, 6)]) == :unlucky
}

test "it's still bad luck when the second guest turns out to fit someone who was heard" {
  expect last_verdict([(0, 2), (4, 1)]) == :unlucky
}

test "trying a known guest with a stranger is a fair guess" {
  expect last_verdict([(0, 2), (0, 4)]) == :unlucky
}

test "missing a partner who was heard is forgetting, whoever is picked in their place" {
  expect last_verdict([(0, 2), (1, 4)]) == :forgot_partner(sample_chat(0, 1))
  expect last_verdict([(0, 2), (1, 2)]) == :forgot_partner(sample_chat(0, 1))
}

test "going back to a guest who was known not to fit is forgetting" {
  expect last_verdict([(0, 2), (4, 2)]) == :asked_again(sample_chat(2, 1))
}

test "a match is remembered only if the second guest had been heard" {
  expect last_verdict([(0, 2), (1, 0)]) == :remembered(sample_chat(0, 1))
  expect last_verdict([(0, 2), (0, 1)]) == :first_try
}

test "the evidence is the latest chat with that guest" {
  expect last_verdict([(0, 2), (4, 0), (1, 6)]) == :forgot_partner(sample_chat(0, 2))
}
