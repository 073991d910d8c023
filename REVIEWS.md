# Reviews

## 2027-01-08, at 56dd78e

I found one bug. Everything was tried on the built page, in Chromium, with no real phone.

### Bug: after one failed save, a tab can stop saving for good, with no warning

Start with no saved work, and one tab on Brook no. 1.

1. Unroll case A.
2. Fill the site's local storage. I wrote a long value under another key.
3. Unroll case B. The page says "Your changes couldn't be saved on this device." Dismiss that.
4. Make room again, by removing that key.
5. In a second tab, go to Brook no. 2 and unroll case C. Close that tab.
6. In the first tab, solve Brook no. 1, post the piece back, go on to Stream no. 1 and take a hint.
7. Reload, and go back to Brook no. 1.

**The right answer:** Brook no. 1 is closed, and Stream no. 1 has its mark. There was room for every
move from step 4 on. README.md says that "your work on each is kept in the browser", and none of its
Limits covers this. If the work can't be kept, the page should at least say so.

**What it did:** Brook no. 1 has only case A unrolled, and Stream no. 1 has nothing saved. All of
step 6 looked normal, as far as "Closed with 18 hints and 0 wrong answers", and no notice showed.
Waiting a minute before the reload didn't help.

It's the same if the second tab plays Brook no. 1, and then the two tabs also show different cases.
It also happens if the room is made by "Start over" in the second tab. Without step 5, the next move
saves everything. If the notice isn't dismissed, it stays up, and the moves still aren't saved.

### For the owner to decide

README.md names these gaps. I saw each one, and each could cost a player something.

- **An older release drops every Spate.** I saved a Spate with every tag traced, and unrolled one
  case in a build of 9568ec4. The Spate left the save, with no notice. This matters in a rollback.
- **A save that's cut short starts every mystery afresh,** with no notice, though only the last desk
  was cut. The old text stays under "desks.unread", but the page doesn't offer it back.
- **A killed browser loses its last moves.** One made 2 seconds before was lost, and one made 14
  seconds before was kept.
- **Two tabs that move at the same instant lose a move,** in 20 tries of 20. It took a script.
- **Undo can bring back a pin from before "Start over".** Pin and unpin Col. Brack, and leave the
  page. Start over in another tab, and unroll a case. Go Back in the first tab, and Undo pins him.
- **At 390 px, the notice that the storage is full covers Undo.**

README.md doesn't name these, and an owner could fairly accept them.

- **The notice that a save failed comes only once.** With the storage still full, I dismissed it and
  traced a tag. Nothing more was said, and a reload lost the tag.
- **A desk with one impossible mark is wiped,** with no notice and no copy. I made one by hand.
- **Accusing the same writer twice running does nothing.** In Brook no. 1, with every tag traced,
  doubt Widow Ashby, accuse her, undo, and accuse her again. The doubt stays. After a reload, the
  same press lifts it.
- **A closed mystery's tally can still rise.** Close Brook no. 1 with no hints and its cases rolled
  up, and ask for a hint. The last letter then says "Closed with 1 hint".

### What held up

- **All 800 mysteries.** A solver of my own read only the page's text and the README's rules. It found
  exactly one solution for each, and the page accepted it. In 2,400 layouts with cases shifted at
  random, no case lit up in a wrong place.
- **Undo.** I compared about 3,000 random steps with a pile of copies, in windows from 320 to 1366 px.
  They mixed drags, touch, keys, hints, checks and reloads. Each of the 615 undos put back the right
  marks and showed them, though at 320 px a Brook's case can be wider than the screen.
- **The largest save.** With 799 other desks (3.4 MB, copied from four solved ones), a move took 0.1
  to 0.3 seconds.
- Two fingers on two cases, double presses in the ending, Ctrl+Z in other keyboard layouts, odd
  numbers in "Other waters", coming Back to a tab, and starting over under another tab's dialog.

## 2027-01-08, a second review, at c571126

The code is the same as above, so that review's bug is still open. I looked where it didn't: at
what's drawn, the hints, zooming, the keyboard alone and the browser's settings. I found two more
bugs. Both were seen in Chromium's touch emulation, and not on a real phone.

### Bug: once the page is pinched larger, a dragged case jumps to the wrong night

Start with no saved work, on a touch screen of 390 by 844, in River no. 35. Its rings are 21 px wide.

1. Unroll case A. It begins on 1 July.
2. Pinch on the calendar above it, to about 1.7 times, so that the case runs off the right of the screen.
3. Put a finger on the case, move it one ring to the right, and lift it.

**The right answer:** the case begins on 2 July and lights up, as it does without step 2. Sliding a
case until its bands line up is the game's main move, and it should go as far as the finger does.

**What it did:** the case jumped to 7 July, unlit. With the same zoom:

- From 5 July, a drag of one ring to the *left* put it on 9 July, four nights to the right.
- Lit on 2 July, a finger that moved only upward, by less than the case's height, put it on 7 July.

It also happens to a case that starts wholly in view. At 820 by 1180 and 2.2 times, a drag of seven
rings put case A on 20 July, and not on 8 July. A drag of one ring was right there, and so were the
drags that I tried at 1180 px wide, and in Brook no. 1. Ctrl+Z takes the jump back, but the Undo
button was outside the zoomed view.

### Bug: on a 320 px phone, a traced tag is cut off, and pushes Undo off the screen

Start with no saved work, on a touch screen of 320 by 568, in Brook no. 1. On the seed pearls' tag,
pin Col. Brack, Tanners' Bridge and 2 July. Check the tag, and go back to the river.

**The right answer:** the tag can be read, and Undo is in view. README.md says that it's "always on
screen".

**What it did:** the page became 354 px wide. The ends of the tag's lines ran off it, dark on the dark
page, and "See the exploded view" was cut short. Undo was wholly below the screen. It came back on
scrolling down or opening an untraced tag, and went again on scrolling up. At 344 px part of it is
hidden, and at 360 px all of it shows.

### For the owner to decide

- **High contrast hides the puzzle.** With forced colors, as in Windows' contrast themes, a
  crossed-out answer looks just like an open one. In a light theme, the calendar's dates, the storm
  and the bridges' names are white on white. In a dark one, a letter's three bold phrases vanish,
  though its heading still has them.
- **On a phone, nothing points to the last question.** At 390 by 844, trace the last tag of Brook
  no. 1 and close its drawing. The question appears about 400 px above the screen, with the keeper
  off the screen too, so the mystery looks finished.
- **A hint that leaves a choice tells which is right.** In Brook no. 1, take seven hints, and spell
  out the eighth, which leaves 8 and 9 July. Pin the 9th and it stays, but pin the 8th and it goes.
  README.md allows this, but it's a check that costs no wrong answer.

### What held up

- **The drawing of all 800.** I closed each by hints alone, about 25,000 in all, with no error and
  the right tally. Going by where things are on screen, every band and lint ring was in its night's
  column, and each pin was at its bridge and evening. Each shaded area covered just the rings that
  its find could reach, and no label ran off the sheet.
- **The rules of hints.** I compared 20,000 random steps in 40 mysteries with a model written from
  README.md. They had 4,161 requests for a hint, 1,209 of them about slips. It agreed on which hint
  came, what it marked or rubbed out, when it went, and the tally.
- **The keyboard.** Unrolling, sliding, checking and the whole ending work by keys, with the focus in
  view, at 390 and 1366 px. Pressing Enter again and again on "Start over" wipes nothing.
- **Blocked storage.** The page says that it can't save, and plays on. Clearing the storage under an
  open page rolls up its cases, and grays out Undo.
- Dark mode, a drag that ends outside the window, a second mouse button during a drag, and a
  processor slowed six times, where Spate no. 26 opened in about 2 seconds.
