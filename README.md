# The Aunts Remember Everyone

A matchmaking memory game, in HTML and SVG. Each guest at a party offers one thing and hopes for
another. Chat with two at a time, and introduce those whose wishes answer each other. An aunt
watches over her knitting, and afterward tells you which misses were bad luck and which were
forgetting.

It's written in Stet, whose pages are experimental. It has been tried only in Chromium.

    stet run --watch     # serves it at http://127.0.0.1:8080, and needs Node 22.15 or later
    stet test            # runs the tests, a few of them in Chromium
    stet test --scripts  # also checks every caption, large text and high contrast
    stet prove           # proves the claims
    stet release         # writes the site to site/dist

## Playing

Choose a party of 8, 12 or 18 guests. Click a guest, or press their initial, and then pick a second.
A match goes off to dance. After a miss the pictures stay for four seconds, or until your next
pick, and a switch in the help takes that clock away. A pick in their first half second is ignored,
so that a double click can't hide them. A bubble may cover the name of the guest behind it.

Every three or four turns, two guests change tables. Their walk waits while the tab is hidden or the
help is open. The help always opens at its title. It pauses only its own window, and a walk or a
miss that's shown in any window of the party counts as seen.

The tables have one arrangement for a tall window, and another for a wide one. If the window changes
between an evening's first chat and its end, as when a phone is turned, the garden is rescaled at
once, and the tables then travel to their new places with their guests. That takes a second and a
half, which is counted as a walk's time is, and they turn back if the window does. Meanwhile picks
are ignored, the clock of an introduction or a swap waits, and pictures stay with their guests. The
move is no turn. The supper's tables keep their rows and columns, so they need none.

**An evening that's opened or reloaded starts in the arrangement that suits the window,** even if it
was last seen in the other one.

An evening that ends in front of you stays in the garden until you press the button to hear from the
aunt. A review's address, which has `&review=true`, goes straight to the review of an evening that
you've finished. For any other it opens the garden, and that part of the address is dropped.

The review has a stripe for each turn, which replays the garden with all that you'd been shown by
then. A gold thread joins each knowable couple there, and passes behind faces and names. The review
also lists the near matches that tempted you, and charts how long each couple waited.

The address names the party, so a friend who opens it meets the same guests. The browser keeps your
last twelve evenings, finished or not, so a thirteenth drops the oldest without warning. It also
keeps your best at each party, which is the one with the least forgetting. Two tabs at the same
address play the same evening.

"Your evenings", under the invitations, has a line for each one that's kept. An unfinished evening
gives its turns and couples, and leads back into the garden. A finished one gives its turns and how
often you forgot, and leads to its review. The evening with the latest step comes first, and opening
one isn't a step. A step is a pick, yours or Winnie's, or the end of an introduction or a swap, so
an evening that you left in the middle of one does come first once you've watched it out. "Carry on"
goes by the same order, and offers only the latest evening at each party, with or without Winnie.

## Windows, large text and high contrast

The game fits any window that's at least **320 by 454, 412 by 430, 568 by 320 or 640 by 280,** with
the browser's **font size at up to 24.** The garden's buttons, its score and the whole caption are
then in sight without scrolling, the caption hides no guest or picture, and no screen scrolls
sideways.

Text grows with the font size only as far as the window has room, and is never smaller for it. So
a size of 24 gives about 19 in a window that's 375 wide, and the usual 16 in one that's 320.

With the system's forced colors, the scarf's bobbles and the waiting chart's bands are a darker gold
with an outline. The chart's dots, and the bar of time left, take the system's color for text.

## Taking on Cousin Winnie

Each invitation also offers a contest, which adds `&rival=true` to the address. The guests are the
same as without her, and so are the swaps, which count her turns too. You go first. A match scores a
couple and earns another turn, and a miss passes the turn. More couples wins, and equal scores draw.

**How she plays.** She remembers the pictures from the last two turns at the tea, three at the
supper and four at the wedding, whoever took them. She ranks the single guests: first those whom
nobody has heard, by their present chairs, and then the rest, the longest unheard first. Of two who
were last heard on the same turn, that's the one who was picked first. She starts with the
highest-ranked guest whom she remembers along with their partner, or else with the highest-ranked of
all. Then she picks that guest's partner if she remembers them, or else the highest-ranked other.

**Watching her.** She waits one second before her first pick, and two before her second. That time
is counted as a walk's is, and starts again after a reload. Your picks are ignored during her turns,
until a miss of hers has shown for two seconds. The garden then says that it's your turn, and the
miss ends as any other does. A pick that ends your own miss starts no chat. With the clock switched
off she waits for that pick, and the caption says so.

**Skipping her.** "Skip to my turn" is beside the caption while the garden says "Winnie's turn",
except during a miss of hers. Its key is S, which does nothing at other times or under the help.
After one press she picks without waiting, and her couples go straight to the dance floor. Their
pictures are skipped, and count as shown. The press lasts until she misses or everyone is dancing,
and that miss is shown and held like any other of hers.

**A skip never shortens a walk or a move of the tables,** since guests change places only in full
view. The button shows as pressed meanwhile, and she goes on afterward. A press belongs to its
window and isn't saved, so a reload during that wait calls for another.

**If a skip ends the evening, a second press may land on the aunt's button.** Enter does so in any
window, since the focus moves there. A click or a tap can only in a window that's under 540 wide and
at most 480 high.

**The review** opens with the result. Her turns have a stripe and a replay, but no verdict. The
three figures, the temptations and what was knowable cover only your turns, with her chats counting
as heard. In place of her own number of turns, the aunt says how many of Winnie's couples you **let
slip**, which are those that were knowable on a turn of yours. The waiting chart's gold starts on
the first such turn. If you lost with none let slip and nothing forgotten, she puts it down to luck.

**The aunt knows nothing of tactics.** Going back to a guest who has been heard is still forgetting,
even if you did it on purpose, to show Winnie nobody new.

**Keeping it.** A contest is a separate evening from the same seed played alone, and takes one of
the twelve places. It never sets a best. Its line in "Your evenings" gives both scores, with the
turns if it's unfinished, or else the result and your forgetting. Its "Play again" and "Invite a
friend" lead to contests.

Two things were left open, and decided here. "Start over" always begins an evening without Winnie,
since her own link is just below it. And the aunt's opinion weighs your forgetting against all of
the party's couples, as it does when you play alone. But after a loss in which you let a couple
slip, "Very nearly perfect" gives way to "You have a kind heart, and a memory like lace."

## How the aunt judges

The brief leaves these open, so they were decided here.

- A miss is **forgetting** if the first guest's partner had already been heard, or if the second
  guest had, and so was known not to fit. Any other miss is **bad luck**.
- A match is **knowable** on a turn if, by the second pick, both guests had been heard, or they were
  the only two left unaccounted for. Leaving a knowable match for later is marked, but isn't
  forgetting in itself.
- A **near match** answers one wish of the two. It **tempted** you each time you picked its second
  guest after having heard them. A first look doesn't count.
- Her own number of turns is what perfect memory takes, meeting strangers in the order that you did.

## The rules, and how they're checked

**The proofs stop at the screen.** They cover the rules, and not what's drawn, nor that a click or a
key reaches the right rule with the right guest, turns and seating. Those are only tested. So
"shown" means that a chat is in the evening's record. A chat, a miss or a walk counts as shown if
any window of the party played it, and so do the couples of Winnie's that you skipped.

**Every guest has exactly one partner.**
- Proved: a deal fills every chair, and exactly one other guest's offer and wish both fit each
  guest's. Nobody's offer or wish ever changes. Any guest who isn't dancing can be picked when it's
  your time to pick, and nobody who is. The evening ends when the last couple goes to dance.
- Only tested: everyone has near matches, any evening can be finished, and a seed goes on giving the
  same guests and swaps.

**The aunt uses only what the player has been shown, and never calls an unlucky first look
forgetting.** Her code is given the record of turns, and never the guest list.
- Proved of the record: it grows only by the two chats of an introduction, and the seating at that
  moment. Each chat has the guest's true offer and wish, the chair that they had, and its turn.
- Proved of the note on each of your turns: its verdict, its knowable matches and whether it was a
  temptation all follow the rules above, from that turn and earlier ones alone. The chat that she
  cites took place.
- Proved never to happen: she blames a turn on which the second guest and the right partner were
  both strangers; she calls a miss bad luck when the first guest's match was knowable; or she calls
  two guests knowable who aren't a couple in every deal that agrees with what had been shown.
- Proved of the summing up: each of your turns counts once, as a match, bad luck or forgetting, and
  only a turn of forgetting gets that color of stripe. Each near match that tempted you is listed
  once, with the turns when it did, the most tempting first. A couple's wait starts on the first of
  your turns when they were knowable. The replay is given the pictures of just those single guests
  who had been heard.
- Only tested: no other match could have been deduced, which is compared with a search of every
  pairing of eight guests. Her own number of turns is compared with a model that plays them out.
  Examples check her words, that she cites the latest chat, and the order of equal temptations.

**Guests change places only in full view.**
- Proved: the seating changes only at the end of an announced swap, for just those two guests, who
  are at different tables and aren't dancing. No chat can start during one, and no two guests share
  a chair. A swap is announced whenever one is due, unless one couple is left or all the singles
  share a table.
- Proved of the timing: a walk's time is up after 2.9 seconds of watching, and one frame counts for
  a tenth of a second at most. Nothing in the page ends a walk before the clock has said so, apart
  from restoring a saved evening. That last proof assumes Stet's experimental model of a page.
- Only tested: the clock is given the time that was really watched, so the walk waits while the tab
  is hidden or the help is open, and starts again after a reload. The two are drawn walking the
  whole way, with both faces in sight.
- Proved of a move of the tables: each frame takes them toward the window's arrangement by just the
  time that it counts for, out of a second and a half. Only the supper has the same number of
  columns in both arrangements.
- Only tested: that the garden is drawn from that timing, so that no change of the window makes a
  guest jump to another row or column. Random series of resizes, picks and pauses check that, frame
  by frame. Picks and the other clocks wait, every table stays in the window, and no face passes
  over another, though a bubble may cross one. That the dancers' glide doesn't make them lag behind
  a move was checked by hand, since a test skips the browser's own animations.
- Two things move guests at once during play, and are tested too. A reload takes up the window's
  arrangement, and a second tab at the same party catches up with the swaps walked in the first.

**Winnie never peeks.** Her picks depend only on where guests sit, and on chats that you've been
shown too. Her code is given the seating and the record of turns, and never the guest list.
- Proved: she makes the same pick at any two evenings that look the same so far. Each pick of hers
  in the record is the one that her memory and ranking call for, even in a restored evening, and
  she always has one to make on her turn.
- Proved of the timing: the clock makes her first pick after a second of watching and her second
  after two, unless you're skipping, and never picks for you. Only the clock makes a pick for her,
  and no click or key does, which assumes Stet's model of a page. Her turn lasts until a miss of
  hers has been watched for two seconds.
- Only tested: your picks don't cut her pictures short until then. Her clock waits for the help, a
  hidden tab and the tables, and starts again after a reload. She goes along the chairs from left to
  right and row by row, and two tabs take each of her turns once. Whole contests are also compared
  with a plain model of her.

**Skipping changes no pick, score or verdict. You still see every miss of Winnie's, and a skip never
takes a turn of yours.**
- Proved of the clock: a skip changes when it takes a step, and never which. It drops the waits
  before her picks and after her matches, and takes no time from a turn of yours, a miss or a walk.
- Proved of a press: you can skip just while it's Winnie's turn and no miss of hers is showing. The
  skip lasts until she misses or everyone is dancing, and no longer.
- Only tested: that the button, the key and the clock go by those rules, and that a skip waits for
  the help and the tables, and works across two tabs. At each party, a skipped contest is compared
  with a watched one, for its misses, swaps, diary and review. The button hides nothing, and isn't
  where the aunt's appears, except in the small windows named above.
- Not tested: a skip plays only the tune of the step where it stops.

**Each couple counts for just the one who introduced them, and you're never blamed for her turns.**
- Proved: each turn is put down to the player whose turn it was, and each match counts once, for
  that player. More couples wins. Her turns have no verdict, no temptation and nothing knowable. The
  couples let slip are just those of hers that were knowable on a turn of yours.
- Only tested: the aunt's opinion, the words for the result and for a loss by luck, and that Winnie
  hides no guest and stays in sight with the scores.

**Evenings without her, including those already saved, play and are judged as before.**
- Proved: without her, every turn is yours and is judged, so all that's proved above of your turns
  holds of the whole evening.
- Only tested: a diary from before the contest opens as evenings without her, and a contest has the
  guests and the swaps of the same turns played alone. A version from before the contest would drop
  the mark that tells one apart, so reload any tab that still runs it.

**The browser keeps your evenings.**
- Proved: writing in the diary keeps the latest twelve, never changes or takes back a step of one
  that it keeps, and replaces a best score only with a better one at the same party. A contest has a
  place of its own, and never changes a best.
- Proved of "Your evenings": each kept evening has one line, in the diary's order. Its turns, its
  couples and, once it's over, how often you forgot are those of the evening that it would restore.
- Only tested: a line's words and link, the score that's written, the browser's storage, restoring
  an evening from it, and that a link to a new evening never leads to one that's kept. The browser
  has no lock, so if two tabs save within a few milliseconds, one step may be lost. If they picked
  different guests, both then show the pick that was saved.

Page tests play whole evenings, and compare the captions, figures and drawings with answers worked
out by hand, including the replay of every turn of a tea. They also check that the replay's threads
are behind the guests.

**What you can see is only tested, and never proved.**
- The garden stays until you ask for the review, through random reloads, returns and other tabs.
- The help opens at its title in 32 windows, and the keys or a finger reach its end.
- Every kind of caption is tried with the longest name, thing and lines of chat, at font sizes 16
  and 24. The windows are the smallest ones above, and those on each side of every change of layout.
  That was with the Liberation fonts. In a wider typeface the caption's box grows to hold its words,
  and the guests may then shift a little.
- At font sizes 17 and 24, no screen scrolls sideways, and no text is smaller than at 16.
- With dark and light forced colors, pictures of the page show that each bobble, dot and band is in
  its place, with a contrast of at least 3 to 1. Those are Chromium's colors, and no other theme's.

The last three are scripts in test/, which drive Chromium from Node, since a page test can't change
the font size or force colors.

The tunes are tested as lists of notes, and nobody has listened to them. None is played until the
page has had a click or a key, which isn't tested. No rule here rests on a check at run time, though
indexes and sums are still guarded, since it isn't proved that the page never panics.

## The code

| In site/src | What it has |
|-|-|
| rules/ | The deal, the evening, Winnie's picks, the aunt's reasoning and the diary, with their claims, and no vars or views |
| rules/proofs/ | Lemmas that what the aunt says is true of the real guests, and that Winnie never peeks |
| art/ | The people and the pictures |
| room/ | The garden and its floor plan, which all three screens draw |
| home/, play/, review/ | The three screens. play/pace.stet has the timing |

It uses Stet's look, icons, dialog, toasts, shortcuts and list keys. The ten pictures are drawn by
hand and aren't icons, because a player has to tell them apart by color and shape at a glance. The
scarf isn't widgets/tabs, since each stripe has its own color and the row wraps, and the waiting
chart isn't extra/data_table, since it's a drawing with nothing to sort or filter. Nor is
"Your evenings", which is at most twelve links in a fixed order, with no columns in common.
