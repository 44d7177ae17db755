# Reviews

Nothing below is open. Both bugs are fixed, and so are the points on a review's address, high
contrast and large text. The owner settled the others with no change, and README.md gives them as
limits.

## 2027-01-09, at 2464c6e

One small bug, in the layout. None was found in the rules, the aunt's review, Winnie, skipping or
saving.

**What was tried,** in Chromium:
- 223 whole evenings at all three parties, alone and against Winnie, from perfect play to nearly
  random. A separate model, written from README.md and given only what the page showed, agreed with
  every pick of Winnie's, every verdict, knowable match, temptation, replay and couple let slip.
- The 166 contests among them again with skipping, pressed at once or at random. Each had the same
  misses, diary and review as when it was watched.
- S and the initials with Caps Lock and under the help; a skip in two windows at once, before a tab
  is hidden, and in a walk while the phone is turned; two picks at once; Back; extreme seeds and odd
  addresses; a thirteenth evening while the first is open; full storage, and a diary cut short.
- Each party in 35 sizes of window, from 320 by 454 and 568 by 270 up to 1920 by 1000.

### Bug: the caption is cut off in a window that's narrow and at most 480 high

- **Input.** At 320 by 480, open `?party=tea&seed=1` and introduce Elsa to Ada. Or open
  `?party=tea&seed=1&rival=true`, introduce Elsa to Lola, and wait until Winnie chats with Otto.
- **Right answer.** The whole caption, as at 320 by 481. README.md said that the garden fits windows
  from 320 pixels wide, and a small phone with its browser's bars, or a split screen, is this size.
- **What it did.** In the first, the top half of "So close. Elsa is" is cut off, and the line with
  Ada's offer and wish can't be seen at all. In the second, the first and last of the four lines
  are cut through, and the same happens at 320 by 454, 360 by 480, 375 by 480 and 412 by 430. The
  guests and their pictures stay in sight, so the game can still be played.

### For the owner to decide

Each of these was seen, and none is counted as a bug.

1. **A miss that's shown in another window counts as seen.** Open `?party=tea&seed=1&rival=true` in
   two windows, introduce Elsa to Lola, and open the help in one while Winnie looks around. Eight
   seconds later that window says "Who's next?", and has never shown her miss with Otto and Quinn.
   The aunt counts both as heard. Should the help pause every window of the party?
2. **A reload in a window of the other shape moves guests unseen.** Chat at the tea in a wide
   window, and reopen it in a tall one. The second table is now below the first and not beside it.
   README.md says so, but it's an exception to "Guests change places only in full view".
3. **A second press on "Skip to my turn" can leave the garden,** if the first ends the evening. In
   the same contest, match Elsa with Quinn and Otto with Ada, try Lola and Parisa, and wait for
   Winnie's match. Enter twice on the button opens the review, since the focus has moved to the
   aunt's. So do two separate clicks at 320 by 480, where the two buttons share a place.
4. **A review's address skips the last dance.** A friend who is sent an address with `&review=true`
   plays as usual, but goes to the review unasked as soon as the evening ends. After a skip, that's
   straight from the press. "Invite a friend" copies an address without it.

## 2027-01-09, second review, at c5d83db

One more small bug, in the help. The cut-off caption above is still there. This review looked where
the first didn't, and found nothing wrong in the aunt's review or in saving.

**What was tried,** on the released site in Chromium:
- 120 whole evenings, 48 of them contests, in eight sizes of window. A separate model agreed with
  the aunt's own number of turns, her opinion, the chat that each remark cites, every dot, band and
  heart of the waiting chart, the bests, and the newest line of "Your evenings". No caption was cut
  in those windows, which went down to 320 by 568, 568 by 320 and 640 by 280.
- A wedding of 358 turns. Its review opened in a second and a half, with the processor slowed
  fourfold.
- Storage that's blocked, or cleared during play; a frozen tab; and Back from another page, after a
  second tab had played on. README.md warns of a tab that still runs the version from before the
  contest (2944e2b). A pick in one left a saved contest whole, and that tab said that it couldn't
  save.
- Touch; double clicks on "Carry on" and "Back to the party"; the focus through a swap; the scarf's
  keys; the link for a friend; which notes are played, and muting; and a walk with reduced motion.
- The help in seven sizes of window, larger text, and high contrast.

### Bug: the help opens at its end, with the first rules out of sight

- **Input.** At 375 by 667, open `?party=tea&seed=1&rival=true`, and press "Help and settings".
- **Right answer.** It opens at "How to play" and the first rule. A friend who is sent a link never
  sees the first screen, so this is where they learn the game.
- **What it did.** It opened scrolled to the bottom, with "With a keyboard, press a guest's initial"
  as its first line. The title and all four rules were above that, and had to be scrolled back to.
  In a contest, a laptop's window has it too: 1366 by 650 hides the title and three rules, and 1280
  by 800 the title and the first rule. Without Winnie, it happens at 320 by 568, 375 by 667 and 667
  by 375.

### For the owner to decide

Each of these was seen, and none is counted as a bug.

1. **An unfinished evening can be dropped without warning.** Take a turn at the wedding. Then start
   twelve teas, and pick one guest at each. The wedding and its "Carry on" have gone. README.md says
   that twelve are kept. Should a party's "Carry on" outlast evenings that had only one chat?
2. **High contrast loses the marks of what was knowable.** With dark forced colors, the scarf's gold
   bobbles are black on black, except on the chosen stripe, and so is the legend's. The waiting
   chart has only its hearts, with no dots or gold. The words still say what was knowable, and the
   garden can be played.
3. **Very large text doesn't fit a narrow window.** With the browser's font size at 24, at 375 by
   667, introduce Elsa to Ada at `?party=tea&seed=1`. The help's button is off the right edge, and
   the caption is cut at both ends. Size 20 fits there, and 24 fits at 1366 by 650.
