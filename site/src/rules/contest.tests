import ./helpers { sample_turns }

fn contest(picks: [(Size, Size)]) -> List<Turn> { sample_turns(picks, has_rival: true) }

test "you go first, a match earns another turn, and a miss passes it" {
  turns = contest([(0, 1), (2, 4), (4, 5), (2, 6), (2, 7), (6, 7), (2, 3)])
  expect turns.map(turn => turn.by) == [:you, :you, :winnie, :winnie, :you, :winnie, :winnie]
  expect count_couples(turns) == Couples { yours: 1, winnies: 3 }
}

test "more couples wins, and equal scores draw" {
  expect count_couples(contest([(0, 1), (2, 3), (4, 5), (6, 7)])).outcome() == :won
  expect count_couples(contest([(0, 1), (2, 3), (4, 6), (4, 5), (6, 7)])).outcome() == :drew
  expect count_couples(contest([(0, 1), (2, 4), (2, 3), (4, 5), (6, 7)])).outcome() == :lost
}

test "without Winnie, every turn and every couple is yours" {
  turns = sample_turns([(0, 2), (0, 1), (2, 4), (2, 3)])
  expect turns.all(turn => turn.by == :you)
  expect count_couples(turns) == Couples { yours: 2, winnies: 0 }
}
