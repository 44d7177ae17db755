# Reviews

## 2027-01-09, at 2464c6e

One small bug, in the layout. None was found in the rules, the aunt's review, Winnie, skipping or
saving.

**What was tried,** in Chromium:
- 223 whole evenings at all three parties, alone and against Winnie, from perfect play to nearly
  random. A separate model, written from README.md and given only what the page showed, agreed with
  every pick of Winnie's, every verdict, knowable match, temptation, replay and couple let slip.
- The 166 contests among them again with skipping, pressed at once or at random. Each had the same
  misses, diary and review as when it was watched.
- S and the initials with Caps Lock and under the help; a skip in two windows at once, before a tab
  is hidden, and in a walk while the phone is turned; two picks at once; Back; extreme seeds and odd
  addresses; a thirteenth evening while the first is open; full storage, and a diary cut short.
- Each party in 35 sizes of window, from 320 by 454 and 568 by 270 up to 1920 by 1000.

### Bug: the caption is cut off in a window that's narrow and at most 480 high

- **Input.** At 320 by 480, open `?party=tea&seed=1` and introduce Elsa to Ada. Or open
  `?party=tea&seed=1&rival=true`, introduce Elsa to Lola, and wait until Winnie chats with Otto.
- **Right answer.** The whole caption, as at 320 by 481. README.md said that the garden fits windows
  from 320 pixels wide, and a small phone with its browser's bars, or a split screen, is this size.
- **What it did.** In the first, the top half of "So close. Elsa is" is cut off, and the line with
  Ada's offer and wish can't be seen at all. In the second, the first and last of the four lines
  are cut through, and the same happens at 320 by 454, 360 by 480, 375 by 480 and 412 by 430. The
  guests and their pictures stay in sight, so the game can still be played.

### For the owner to decide

Each of these was seen, and none is counted as a bug.

1. **A miss that's shown in another window counts as seen.** Open `?party=tea&seed=1&rival=true` in
   two windows, introduce Elsa to Lola, and open the help in one while Winnie looks around. Eight
   seconds later that window says "Who's next?", and has never shown her miss with Otto and Quinn.
   The aunt counts both as heard. Should the help pause every window of the party?
2. **A reload in a window of the other shape moves guests unseen.** Chat at the tea in a wide
   window, and reopen it in a tall one. The second table is now below the first and not beside it.
   README.md says so, but it's an exception to "Guests change places only in full view".
3. **A second press on "Skip to my turn" can leave the garden,** if the first ends the evening. In
   the same contest, match Elsa with Quinn and Otto with Ada, try Lola and Parisa, and wait for
   Winnie's match. Enter twice on the button opens the review, since the focus has moved to the
   aunt's. So do two separate clicks at 320 by 480, where the two buttons share a place.
4. **A review's address skips the last dance.** A friend who is sent an address with `&review=true`
   plays as usual, but goes to the review unasked as soon as the evening ends. After a skip, that's
   straight from the press. "Invite a friend" copies an address without it.
