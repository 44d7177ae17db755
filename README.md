# The Aunts Remember Everyone

A matchmaking memory game, in HTML and SVG. Each guest at a party offers one thing and hopes for
another. Chat with two at a time, and introduce those whose wishes answer each other. An aunt
watches over her knitting, and afterward tells you which misses were bad luck and which were
forgetting.

It's written in Stet, whose pages are experimental. It has been tried only in Chromium.

    stet run --watch    # serves it at http://127.0.0.1:8080, and needs Node 22.15 or later
    stet test           # runs the tests, a few of them in Chromium
    stet prove          # proves the claims
    stet release        # writes the site to site/dist

## Playing

Choose a party of 8, 12 or 18 guests. Click a guest, or press their initial, and then pick a second.
A match goes off to dance. After a miss the pictures stay for four seconds, or until your next
pick, and a switch in the help takes that clock away. Every three or four turns, two guests change
tables.

The review has a stripe for each turn, which replays the garden with all that you'd been shown by
then. It also lists the near matches that tempted you, and charts how long each couple waited.

The address names the party, so a friend who opens it meets the same guests. The browser keeps your
last twelve evenings, and your best at each party, which is the one with the least forgetting.

## How the aunt judges

The brief leaves these open, so they were decided here.

- A miss is **forgetting** if the first guest's partner had already been heard, or if the second
  guest had, and so was known not to fit. Any other miss is **bad luck**.
- A match is **knowable** on a turn if, by the second pick, both guests had been heard, or they were
  the only two left unaccounted for. Leaving a knowable match for later is marked, but isn't
  forgetting in itself.
- A **near match** answers one wish of the two. It **tempted** you each time you picked its second
  guest after having heard them. A first look doesn't count.
- Her own number of turns is what perfect memory takes, meeting strangers in the order that you did.

## The rules, and how they're checked

**Every guest has exactly one partner.**
- Proved: in any deal, exactly one other guest's offer and wish both fit each guest's. Nobody's
  offer or wish ever changes, and each chat that's recorded has the guest's true ones.
- Only tested: a deal fills every chair, everyone has near matches, and any evening can be finished.

**The aunt uses only what the player has been shown, and never calls an unlucky first look
forgetting.** Her code is given the record of turns, and never the guest list.
- Proved: the record grows only by the two chats of an introduction. Each turn's verdict follows the
  rule above, from that turn and earlier ones alone. She says "forgetting" only of a miss that an
  earlier chat could have prevented, and the chat that she cites is one that took place. Her three
  figures count each turn once. The cards that she reasons from had all been shown, and among
  those she finds every pair that fits, and no other.
- Only tested: the whole list of knowable matches, with those found by elimination, which is compared
  with a search of every possible pairing. So are the list of temptations, the waiting chart, her
  own number of turns and her words.

**Guests change places only in full view.**
- Proved: the seating changes only at the end of an announced swap, between two tables, and for just
  those two guests. No chat can start during one, and no two guests share a chair.
- Only tested: the two are drawn walking the whole way, with both faces in sight. The walk can't be
  skipped, waits while the tab is hidden or the help is open, and starts again after a reload.
- Turning a phone on its side rearranges the tables to fit, and everyone keeps their chair.

Nothing that's drawn or saved is proved. Page tests play whole evenings, and compare the captions,
figures and drawings with answers worked out by hand. The tunes are tested as lists of notes, and
nobody has listened to them.

## The code

| In site/src | What it has |
|-|-|
| rules/ | The deal, the evening, the aunt's reasoning and the diary, with every claim, and no vars or views |
| art/ | The people and the pictures |
| room/ | The garden and its floor plan, which all three screens draw |
| home/, play/, review/ | The three screens |

It uses Stet's look, icons, dialog, toasts, shortcuts and list keys. The ten pictures are drawn by
hand and aren't icons, because a player has to tell them apart by color and shape at a glance. The
scarf isn't widgets/tabs, since each stripe has its own color and the row wraps, and the waiting
chart isn't extra/data_table, since it's a drawing with nothing to sort or filter.
