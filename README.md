# The Aunts Remember Everyone

This is a matchmaking memory game that tells your bad luck from your forgetting. Each guest at a
party offers one thing and hopes for another, and has exactly one partner who fits both ways. You
chat with two at a time, and try to introduce the couples. An aunt watches over her knitting, and
afterward says which of your misses you could have avoided.

It's a web page of HTML and SVG, written in Stet, whose pages are experimental. It has been tried
only in Chromium.

## Try an evening

Start the game from this folder. It needs Node 22.15 or later.

    stet run --watch

Open <http://127.0.0.1:8080/?party=tea&seed=1>, and click these guests in order. Let each pair's
pictures go before you pick the next.

| Turn | Picks | What happens |
|-|-|-|
| 1 | Elsa, Ada | Ada offers the tea that Elsa hopes for, but wants stars in return. |
| 2 | Otto, Quinn | Otto offers stars and hopes for tea, so you should have picked Ada. |
| 3 to 6 | Elsa, Quinn; Otto, Ada; Lola, Hugo; Parisa, Femi | Each couple goes off to dance. |

Press "Hear from Aunt Tilly". She counts 4 matches, 1 bad luck and 1 forgetting, and the review says:

> “Very nearly perfect, dear. I did say nearly.”
>
> You took 6 turns. Meeting the guests in the same order, she'd have taken 5.
>
> Otto needed Ada, who offered tea and hoped for stars on turn 1.

For new guests, open <http://127.0.0.1:8080> and choose a party of 8, 12 or 18.

## The rules

### A turn

Click a guest, or press their initial, and then pick a second. A match goes off to dance. After a
miss the pictures stay for four seconds, or until your next pick, and a switch in the help takes
that clock away. A pick in their first half second is ignored, so that a double click can't hide
them. A bubble may cover the name of the guest behind it.

The game's clocks wait while the tab is hidden or the help is open, and start again after a reload.
The help always opens at its title, and pauses only its own window.

### Changing places

Guests change places only in full view. Every three or four turns, two of them walk to each other's
tables, unless one couple is left or all the singles share a table.

The tables have one arrangement for a tall window, and another for a wide one. If the window changes
between an evening's first chat and its end, the garden is rescaled at once, and the tables then
take a second and a half to travel with their guests. They turn back if the window does. Meanwhile
picks are ignored, the other clocks wait, and pictures stay with their guests. The move is no turn.
The supper's tables keep their rows and columns, so they need none.

Two things move guests at once. An evening that's opened or reloaded starts in the arrangement that
suits the window, and a second tab catches up with the swaps that were walked in the first.

### The review

An evening that ends in front of you stays in the garden until you ask to hear from the aunt. An
address with `&review=true` goes straight to the review of a finished evening. For any other it
opens the garden, and that part of the address is dropped.

The review has a stripe for each turn, which replays the garden with all that you'd been shown by
then. A gold thread joins each knowable couple there, behind the faces and names. The review also
lists the near matches that tempted you, and charts how long each couple waited.

- A chat, a miss or a walk counts as **shown** if any window of the party played it, and so do the
  couples of Winnie's that you skipped.
- A miss is **forgetting** if the first guest's partner had already been heard, or if the second
  guest had, and so was known not to fit. Any other miss is **bad luck**.
- A match is **knowable** on a turn if, by the second pick, both guests had been heard, or they were
  the only two left unaccounted for. Leaving one for later is marked, but isn't forgetting in itself.
- A **near match** answers one wish of the two. It **tempted** you each time you picked its second
  guest after having heard them.
- Her own number of turns is what perfect memory takes, meeting strangers in the order that you did.
- Her opinion weighs your forgetting against all of the party's couples, even in a contest.

### Taking on Cousin Winnie

Each invitation also offers a contest, which adds `&rival=true` to the address. The guests are the
same as without her, and so are the swaps, which count her turns too. You go first. A match scores a
couple and earns another turn, and a miss passes the turn. More couples wins, and equal scores draw.

**How she plays.** She remembers the pictures from the last two turns at the tea, three at the
supper and four at the wedding, whoever took them. She ranks the single guests: first those whom
nobody has heard, by their present chairs, and then the rest, the longest unheard first. Of two who
were last heard on the same turn, that's the one who was picked first. She starts with the
highest-ranked guest whom she remembers along with their partner, or else with the highest-ranked of
all. Then she picks that guest's partner if she remembers them, or else the highest-ranked other.

**Watching her.** She waits one second before her first pick, and two before her second. Your picks
are ignored during her turns, until a miss of hers has shown for two seconds. The garden then says
that it's your turn, and the miss ends as any other does. A pick that ends your own miss starts no
chat. With the clock switched off she waits for that pick, and the caption says so.

**Skipping her.** "Skip to my turn" is beside the caption while the garden says "Winnie's turn",
except during a miss of hers. Its key is S, which does nothing at other times or under the help.
After one press she picks without waiting, and her couples go straight to the dance floor. The press
lasts until she misses or everyone is dancing, and that miss is shown like any other of hers.

A skip never shortens a walk or a move of the tables. The button shows as pressed meanwhile, and she
goes on afterward. A press belongs to its window, and a reload forgets it. If a skip ends the
evening, a second press may land on the aunt's button. Enter does so in any window, but a click or a
tap can only in one that's under 540 wide and at most 480 high.

**Reviewing a contest.** The review opens with the result. Her turns have a stripe and a replay, but
no verdict. The three figures, the temptations and what was knowable cover only your turns, with her
chats counting as heard. Going back to a guest who has been heard is forgetting, even if you did it
to show Winnie nobody new.

In place of her own number of turns, the aunt says how many of Winnie's couples you **let slip**,
which are those that were knowable on a turn of yours. The waiting chart's gold starts on the first
such turn. If you lost with none let slip and nothing forgotten, she puts it down to luck. If you
lost with one let slip, "Very nearly perfect" gives way to "You have a kind heart, and a memory like
lace." A contest's "Play again" and "Invite a friend" lead to contests.

### What the browser keeps

The address names the party, so a friend who opens it meets the same guests, and two tabs at one
address play the same evening. If two tabs save within a few milliseconds, one step may be lost, and
both then show the pick that was saved.

The browser keeps your last twelve evenings, finished or not, and a thirteenth drops the oldest
without warning. It also keeps your best at each party, which has the least forgetting, and then the
fewest turns. A contest is a separate evening from the same seed played alone, and never sets a
best. Diaries from earlier versions still open, and their evenings are without Winnie unless they
say otherwise.

"Your evenings", under the invitations, has a line for each one that's kept. An unfinished evening
gives its turns and couples, and leads into the garden. A finished one gives its turns and how often
you forgot, and leads to its review. A contest's line gives both scores, and once it's finished, the
result in place of the turns.

The evening with the latest step comes first. A step is a pick, yours or Winnie's, or the end of an
introduction or a swap, and opening an evening isn't one. "Carry on" goes by the same order, and
offers only the latest evening at each party, of either kind. "Start over" begins one without Winnie.

### Windows, large text and high contrast

The game fits any window that's at least **320 by 454, 412 by 430, 568 by 320 or 640 by 280,** with
the browser's **font size at up to 24.** The garden's buttons, its score and the whole caption are
then in sight without scrolling, the caption hides no guest or picture, and no screen scrolls
sideways. In a short window, the top bar may cover a bubble's rim, and also Winnie or a picture
until the tables have moved.

Text grows with the font size only as far as the window has room, and is never smaller for it. So
a size of 24 gives about 19 in a window that's 375 wide, and the usual 16 in one that's 320.

With the system's forced colors, the scarf's bobbles and the waiting chart's bands are a darker gold
with an outline. The chart's dots, and the bar of time left, take the system's color for text.

## What is proved, and what is only tested

**The proofs stop at the screen.** They cover the rules and the evening's record. It's only tested
that the page draws them, and that a click or a key reaches the right rule with the right values. No
rule rests on a check at run time, but it isn't proved that the page never panics. The two proofs
marked † assume Stet's experimental model of a page.

**Every guest has exactly one partner.** It's proved that a deal fills every chair, that exactly one
other guest fits each guest both ways, and that nobody's offer or wish changes. Any single guest can
be picked when it's your time to pick, and no dancer can. The evening ends with the last couple.

It's only tested that everyone has near matches, that any evening can be finished, and that a seed
goes on giving the same guests and swaps, with or without Winnie.

**The aunt uses only what you've been shown.** Her code is given the record of turns, and never the
guest list. These things are proved:

- The record grows only by the two chats of an introduction, and the seating at that moment. Each
  chat has the guest's true offer and wish, their chair and its turn.
- The verdict, the knowable matches and the temptation on each of your turns follow the rules above,
  from that turn and earlier ones alone. The chat that she cites took place.
- She never blames a turn on which the second guest and the right partner were both strangers, and
  never calls a miss bad luck when the first guest's match was knowable. Two guests whom she calls
  knowable are a couple in every deal that agrees with what had been shown.
- Each of your turns counts once, as a match, bad luck or forgetting, and only forgetting gets that
  color of stripe. Each near match that tempted you is listed once, with its turns, the most
  tempting first. A couple's wait starts on the first of your turns when they were knowable. The
  replay is given the pictures of just those single guests who had been heard.

It's only tested that no other match could have been deduced, by a search of every pairing of eight
guests. Her own number of turns is compared with a model, and tests check that nobody beats it.
Examples check her words and opinion, that she cites the latest chat, and the order of equal
temptations.

**Guests change places only in full view.** These things are proved:

- The seating changes only at the end of an announced swap, for just those two guests, who are
  single and at different tables. A swap is announced whenever one is due, no chat can start during
  one, and no two guests share a chair.
- A walk's time is up after 2.9 seconds of watching, and one frame counts for a tenth of a second at
  most. Only the clock ends a walk, apart from restoring a saved evening. †
- Each frame takes the tables toward the window's arrangement by just the time that it counts for,
  out of a second and a half. Only the supper has the same number of columns in both.

It's only tested that the clocks wait and restart when they should, and that the two are drawn
walking the whole way with both faces in sight. Random resizes, picks and pauses check that no guest
jumps to another row or column. During a move every table stays in the window, and no face passes
over another, though a bubble may cross one. That gliding dancers keep up was checked only by hand.

**Winnie never peeks.** Her code is given the seating and the record, and never the guest list.
These things are proved:

- She makes the same pick at any two evenings that look the same so far. Each pick of hers is the
  one that her memory and ranking call for, even in a restored evening, and she always has one.
- The clock keeps to her two waits unless you're skipping, and never picks for you. Her turn lasts
  until a miss of hers has been watched for two seconds. No click or key picks for her. †
- A skip changes when the clock takes a step, and never which. It takes no time from a turn of
  yours, a miss or a walk. It's on offer, and lasts, just when the rules above say.
- Each turn and each couple is put down to the right player, and more couples wins. Her turns have
  no verdict, no temptation and nothing knowable, and the couples let slip follow their rule.
  Without her, every turn is yours and is judged.

It's only tested that your picks can't cut her pictures short, that her chairs run from left to
right and row by row, and that two tabs take each of her turns once. Whole contests are compared
with a plain model of her, and skipped ones with watched ones. Tests also cover the words for a result,
and the skip's button, key and waits, in one tab and in two.

**The browser keeps your evenings.** It's proved that the diary keeps the latest twelve, never
changes or takes back a step of one that it keeps, and replaces a best only with a better one at the
same party, never a contest's. Each kept evening has one line, in the diary's order, with the turns,
couples and forgetting of the evening that it would restore.

A line's words and link, the score that's written, the stored form and restoring from it are only
tested. So is the rule that a link to a new evening never leads to one that's kept.

**What you see is only tested.** Page tests play whole evenings, and compare the captions, figures
and drawings with answers worked out by hand. They check that the garden stays until you ask for the
review, that the help can be read in 32 windows, that Winnie and the scores stay in sight, and that
neither she nor the skip's button hides anything.

Scripts in test/ drive Chromium for what a page test can't set. They try every kind of caption with
its longest words, at font sizes 16 and 24, in the smallest windows and on each side of every change
of layout. That's with the Liberation fonts, and in a wider typeface the caption grows and the
guests may shift a little. They check every screen at sizes 17 and 24, and that each bobble, dot and
band has a contrast of 3 to 1 in Chromium's dark and light forced colors.

**The sound is barely tested.** The tunes are checked as lists of notes, and nobody has listened to
them. None is played before a click or a key, and a skip plays only the tune of the step where it
stops, but neither of those is tested.

## Working on it

    stet test            # runs the tests, some of them in Chromium
    stet test --scripts  # also runs the scripts in test/
    stet prove           # proves the claims
    stet release         # writes the site to site/dist

| In site/src | What it has |
|-|-|
| app.stet | It chooses the screen from the address, and has the claims about the whole page. |
| rules/ | It has the deal, the evening, Winnie, the aunt and the diary, with no vars or views. Its lemmas are in proofs/. |
| art/, room/ | They draw the people, the pictures and the garden, for all three screens. |
| home/, play/, review/ | These are the screens. In play/, visiting.stet runs an evening by the timing in pace, skipping, moving and clock, and garden.css lists the layouts. |

All that's done about large text is in site/large_text.css.

The page uses Stet's look, icons, dialog, toasts, shortcuts and list keys. The ten pictures aren't
icons, because a player has to tell them apart by color and shape at a glance. The scarf isn't
widgets/tabs, since each stripe has its own color and the row wraps. The waiting chart and "Your
evenings" aren't extra/data_table, since one is a drawing, and the other is at most twelve links
with no columns in common.
