import test_tabs { BrowserTab, css, role, wait }
import ../helpers {
  board, contend, headline, introduce, lost_tea, miss_a_save, open_contest, open_muted, seating,
  speakers,
}

with test_tabs

test "a contest has the same guests, with Winnie and the scores, and other evenings don't" {
  party = each("tea", "supper", "wedding")
  (contest, alone) = (open_contest(party: party), open_muted("/?party={party}&seed=1"))
  expect seating(contest) == seating(alone)
  expect contest.is_visible(role(:img, "Cousin Winnie")) and alone.count(css(".winnie")) == 0
  expect board(contest) == "You 0, Winnie 0, 0 turns, Your turn" and board(alone) == ""
}

test "the garden gives each couple to whoever introduced them, and says whose turn it is" {
  tab = open_contest()
  introduce(tab, "Elsa", "Otto")
  for (time, expected) in [
    (3s, "You 0, Winnie 0, 1 turn, Your turn"),
    (1500ms, "You 0, Winnie 0, 1 turn, Winnie's turn"),
    (3500ms, "You 0, Winnie 1, 2 turns, Winnie's turn"),
    (4500ms, "You 0, Winnie 2, 3 turns, Winnie's turn"),
    (5500ms, "You 0, Winnie 2, 4 turns, Winnie's turn"),
    (1500ms, "You 0, Winnie 2, 4 turns, Your turn"),
  ] {
    wait(time)
    expect board(tab) == expected
  }

  expect headline(tab) == "So close, Winnie. Lola is charmed, but Parisa isn't."
  wait(8s)
  introduce(tab, "Hugo", "Lola")
  expect board(tab) == "You 1, Winnie 2, 5 turns, Your turn"
  wait(2s)
  introduce(tab, "Parisa", "Femi")
  wait(2s)
  expect board(tab) == "You 2, Winnie 2, 6 turns, It's a draw"
  expect tab.is_visible("It's a draw, 2 to 2.")
}

// Takes your turns, and lists the introductions and the swaps that each tab announces.
fn watch(tabs: [BrowserTab], picks: [(Str, Str)]) -> List<List<Text>> {
  var seen = List.filled(tabs.size, List<Text>())
  for at, (first, second) in picks {
    introduce(tabs[at % tabs.size], first, second)
    while headline(tabs[0]) is not "Who's next?" | "Everyone is dancing!" {
      wait(1s)
      for which, tab in tabs {
        if announcement(tab) is some(words) and seen[which].last() != words {
          seen[which].push(words)
        }
      }
    }
  }

  seen
}

fn announcement(tab: BrowserTab) -> Text? {
  if headline(tab).ends_with("changing tables.") { return headline(tab) }
  if tab.count(css(".bubble")) < 2 { return none }

  // The caption gives the two cards in the order that they were picked.
  names = tab.texts(css(".detail"))[0].split_text(". ").map(card => Text(card.cut(' ').0))
  "{if headline(tab).contains("Winnie") { "Winnie" } else { "You" }}: {names.join(" ")}"
}

test "at the tea, the swaps count Winnie's turns too" {
  set_time_limit(120s)
  expect watch([open_contest()], lost_tea)[0] == [
    "You: Elsa Lola", "Winnie: Otto Quinn", "You: Ada Quinn", "Winnie: Otto Ada",
    "Elsa and Parisa are changing tables.",
    "Winnie: Parisa Hugo", "You: Elsa Quinn", "You: Femi Hugo", "Winnie: Lola Hugo",
    "Winnie: Parisa Femi",
  ]
}

test "at the wedding, she remembers four turns back but not five, and goes by the present chairs" {
  set_time_limit(120s)
  tab = open_contest(party: "wedding")
  expect watch([tab], [("Elsa", "Otto"), ("Femi", "Hugo"), ("Cleo", "Nia")])[0] == [
    "You: Elsa Otto", "Winnie: Quinn Ada", "You: Femi Hugo",
    "Parisa and Iris are changing tables.",
    "Winnie: Lola Iris", "You: Cleo Nia", "Winnie: Jun Hugo",
    "Rosa and Iris are changing tables.",
    "Winnie: Rosa Femi", "Winnie: Parisa Milo",
  ]
  expect board(tab) == "You 0, Winnie 2, 8 turns, Your turn"
}

test "two tabs at the supper both run her clock, and show the same turns, each taken once" {
  set_time_limit(120s)
  tabs = [open_contest(party: "supper"), open_contest(party: "supper")]
  tabs[1].set_frame_rate(each(10, 13))
  for seen in watch(tabs, [("Elsa", "Otto"), ("Hugo", "Jun"), ("Elsa", "Otto")]) {
    expect seen == [
      "You: Elsa Otto", "Winnie: Quinn Ada", "You: Hugo Jun", "Winnie: Lola Jun",
      "Quinn and Hugo are changing tables.",
      "Winnie: Parisa Femi", "You: Elsa Otto", "Winnie: Parisa Elsa", "Winnie: Iris Rosa",
      "Rosa and Hugo are changing tables.",
    ]
  }

  for tab in tabs { expect board(tab) == "You 0, Winnie 2, 8 turns, Your turn" }
}

test "a tab that hasn't heard of her picks doesn't make them again" {
  tab = open_contest()
  introduce(tab, "Elsa", "Lola")
  wait(4500ms)
  later = miss_a_save(tab, () => {
    wait(10s)
    tab.click("Femi")
  })

  expect board(tab) == "You 0, Winnie 0, 1 turn, Winnie's turn"

  wait(10s)
  expect tab.stored(:local, "diary") == later and speakers(tab) == "Femi"
}

test "a result that's not a loss isn't shown in Winnie's color, though she made the last match" {
  tab = open_contest()
  contend(tab, [("Elsa", "Quinn"), ("Otto", "Ada"), ("Lola", "Parisa")])
  expect board(tab) == "You 2, Winnie 2, 5 turns, It's a draw"
    and tab.count(css("strong.hers")) == 0
}
