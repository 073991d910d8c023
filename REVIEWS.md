# Reviews

## 2027-01-08, at 56dd78e

I found one bug. Everything was tried on the built page, in Chromium, with no real phone.

### Bug: after one failed save, a tab can stop saving for good, with no warning

Start with no saved work, and one tab on Brook no. 1.

1. Unroll case A.
2. Fill the site's local storage. I wrote a long value under another key.
3. Unroll case B. The page says "Your changes couldn't be saved on this device." Dismiss that.
4. Make room again, by removing that key.
5. In a second tab, go to Brook no. 2 and unroll case C. Close that tab.
6. In the first tab, solve Brook no. 1, post the piece back, go on to Stream no. 1 and take a hint.
7. Reload, and go back to Brook no. 1.

**The right answer:** Brook no. 1 is closed, and Stream no. 1 has its mark. There was room for every
move from step 4 on. README.md says that "your work on each is kept in the browser", and none of its
Limits covers this. If the work can't be kept, the page should at least say so.

**What it did:** Brook no. 1 has only case A unrolled, and Stream no. 1 has nothing saved. All of
step 6 looked normal, as far as "Closed with 18 hints and 0 wrong answers", and no notice showed.
Waiting a minute before the reload didn't help.

It's the same if the second tab plays Brook no. 1, and then the two tabs also show different cases.
It also happens if the room is made by "Start over" in the second tab. Without step 5, the next move
saves everything. If the notice isn't dismissed, it stays up, and the moves still aren't saved.

### For the owner to decide

README.md names these gaps. I saw each one, and each could cost a player something.

- **An older release drops every Spate.** I saved a Spate with every tag traced, and unrolled one
  case in a build of 9568ec4. The Spate left the save, with no notice. This matters in a rollback.
- **A save that's cut short starts every mystery afresh,** with no notice, though only the last desk
  was cut. The old text stays under "desks.unread", but the page doesn't offer it back.
- **A killed browser loses its last moves.** One made 2 seconds before was lost, and one made 14
  seconds before was kept.
- **Two tabs that move at the same instant lose a move,** in 20 tries of 20. It took a script.
- **Undo can bring back a pin from before "Start over".** Pin and unpin Col. Brack, and leave the
  page. Start over in another tab, and unroll a case. Go Back in the first tab, and Undo pins him.
- **At 390 px, the notice that the storage is full covers Undo.**

README.md doesn't name these, and an owner could fairly accept them.

- **The notice that a save failed comes only once.** With the storage still full, I dismissed it and
  traced a tag. Nothing more was said, and a reload lost the tag.
- **A desk with one impossible mark is wiped,** with no notice and no copy. I made one by hand.
- **Accusing the same writer twice running does nothing.** In Brook no. 1, with every tag traced,
  doubt Widow Ashby, accuse her, undo, and accuse her again. The doubt stays. After a reload, the
  same press lifts it.
- **A closed mystery's tally can still rise.** Close Brook no. 1 with no hints and its cases rolled
  up, and ask for a hint. The last letter then says "Closed with 1 hint".

### What held up

- **All 800 mysteries.** A solver of my own read only the page's text and the README's rules. It found
  exactly one solution for each, and the page accepted it. In 2,400 layouts with cases shifted at
  random, no case lit up in a wrong place.
- **Undo.** I compared about 3,000 random steps with a pile of copies, in windows from 320 to 1366 px.
  They mixed drags, touch, keys, hints, checks and reloads. Each of the 615 undos put back the right
  marks and showed them, though at 320 px a Brook's case can be wider than the screen.
- **The largest save.** With 799 other desks (3.4 MB, copied from four solved ones), a move took 0.1
  to 0.3 seconds.
- Two fingers on two cases, double presses in the ending, Ctrl+Z in other keyboard layouts, odd
  numbers in "Other waters", coming Back to a tab, and starting over under another tab's dialog.
