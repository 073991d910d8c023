# The River's Lost Property

This is a deduction puzzle that you play in a browser. All summer, people have dropped jewelry from
a river's bridges, and caddisfly larvae have built the bits into their cases, one ring a night. You
read the cases like tree rings, and compare them with the owners' letters, to learn who lost what,
where and when. One piece was thrown on purpose, and its owner's letter gets the day wrong.

There are 200 numbered mysteries in each of four *waters*: Brook, Stream, River and Spate. A water
and a number, such as Brook no. 1, make a *site*, which always has the same mystery. Your *desk* is
all that you've done at one site, and the browser saves it.

## How to play

You need Stet, and Node 22.15 or later. Run this in the project's folder, and open the address that
it prints.

    stet run

The page opens at Brook no. 1. The blue sheet has the river down its side, and July across its top.
Each kind of jewelry in the cases is a *find*, and has a *tag* below the sheet. This is how to trace
the first find, the seed pearls.

1. Click case D to unroll it. Its ring of flood grit already lies under the storm of Sunday 7 July,
   so it lights up, which means that each of its rings is on the right night.
2. Click case C, and press the right arrow key three times, or drag it. Its grit is now under the
   storm, and it lights up too.
3. Case D has seed pearls on 2 and 4 July. A fragment is used on the night that it falls or one of
   the next two, so they fell on Tuesday 2 July. Click that evening on the tag, to pin it.
4. Both cases are from below the mill, and no jewelry gets past the mill pond. The only bridge down
   there is Tanners' Bridge, so pin that.
5. The letters say that Dr. Quill lost something all of metal, so the two white finds, the pearls
   and the crystals, belong to Widow Ashby and Col. Brack. Case C has crystals on 9 and 10 July, so
   they fell on the 8th or the 9th. The colonel says that it was the day of the storm, which fits
   neither find, so his is the letter with the wrong day. That means that the widow's Monday is
   right, and the pearls fell on a Tuesday, so they aren't hers. Pin Col. Brack.
6. Press "Check this tag". The seed-pearl necklace is redrawn in exploded view.

Trace the other finds in the same way. Then answer the last question by naming the thrower, read why
they did it, and decide whether their piece goes back.

As you work, you can cross out answers and doubt a letter's day. Those, the pins and the places of
the cases are your *marks*, and "Undo" takes them back. The *keeper*, above the letters or the sheet,
says what to do next, and gives a hint if you ask. A hint first says where to look, then gives the
reasoning, and then makes the marks. A *tally* of hints and wrong answers is shown at the end.

## What's proved, and what's only tested

Stet's prover has shown these for every mystery and every desk:

- A mystery that the page shows has exactly one solution, and needs no guessing. A generator
  proposes summers at random, and a proved check has to pass each one as it's made.
- There's a hint for as long as any case or pin is missing or wrong, and no hint makes a wrong mark.
- A lit case lies where it belongs, and each date in the sheet's key is true.
- A wrong answer is never confirmed, and a right tag or accusation is never refused.
- Undo changes nothing but marks, and never those that have been confirmed.

The proofs are about the game's rules. None says what's drawn, that a button makes the move that it
names, or that a move gets saved. Nor do they rule out a panic or an endless search. So these are
only tested:

- The generator finds all 800 mysteries, each Spate is made as it should be, and no mystery has
  changed. Fingerprints cover the evidence, the answers and what each step concludes, but not the
  wording. They're also taken in JavaScript, which is what a player runs.
- The letters' words mean what the rules do. For each of the 800, a separate plain reader goes by
  those words, tries every answer, and finds just the one solution.
- The hints' words are right. A separate skeptic checks every explanation in the 800, and works out
  its conclusion again. Each kind is also compared with wording that was worked out by hand.
- Saving, tabs and several presses of Undo in a row work. Long random runs are compared with simple
  models, some with three tabs and a storage that fills up.
- The page draws, drags and scrolls as it should. The order of the bridges, the cases and the mill
  is checked for all 800, and the rest for a few.

Stet's pages are experimental, and this one has only been tried in Chromium. Pinching and forced
colors were emulated there, and haven't been tried on a real phone or in Windows. A Spate should
open within a second, which was only measured by hand: on a desktop machine, each took under half a
second, and no. 26 took the longest.

These commands check it all. The tests need Chromium, and Python 3.10 or later.

    stet prove --thorough
    stet test --thorough --scripts

## The rules, and their limits

The rules that are proved say so, and the others are only tested. A *band* is a ring of something
that the whole river carried, such as grit or brick. A *question* is one thing to work out: where a
case lies, a band's date, a row of a tag, or who the thrower is.

### The river

SPEC.md says only that a piece fell no later and no lower than its fragments, so rules were added to
close the other ends. The page lists them under "How to read a case".

- Fragments only travel downstream, and none gets past the mill pond.
- A fragment is used on the night that it falls or one of the next two, and never before.
- Each kind of band came down on one night, and lint comes every Monday.
- Each writer lost one thing, and one of them threw it. Apart from the thrower's day, each letter is
  right about the thing, the bridge and the day.
- The summer is the first two, three or four weeks of July, and nothing happened outside it.
- **Proved:** Exactly one solution fits the evidence under these rules and a Spate's, as `Story.fits`
  states them. The laws of the fragments and the one thrower are also proved in separate words.
- **Proved:** A chain of steps answers every question. Each applies one of 16 kinds of inference to
  what the steps before it established, and none rules out a right answer.
- A published mystery never changes, since a save holds only its site and the player's desk.

### Spates

A Spate has 28 evenings, five bridges, eight cases and five finds. It differs in these ways, which
the keeper and "How to read a case" mention there and nowhere else.

- Flood grit came down twice, exactly a week apart, and the sheet and the key date both storms. A
  letter that says "one of the storms" has the day right if that's true of either.
- No case holds both storms. Some two cases, one with each, share another band.
- Just one case has grit as its only band. It fits on the sheet at either storm and never lights up,
  but its fragments tell which storm it has. The other seven can all be lit.
- On the two nights after each storm, and no others, a larva below the mill can use a fragment that
  fell above it, that night or on one of the two before. The pond shows those four nights.
- At least one find fell above the mill and turns up only below it, and at least two didn't fall from
  the bridge just above their highest fragment. In at least 40 Spates, a find fell below the mill and
  turns up only on overflow nights.
- Hints say why a case has one storm and not the other, and why a find could or couldn't have passed
  the pond.

### The sheet

The proofs go by where each case was last put down. That a case goes out as it's dragged away is
only tested.

- **Proved:** A lit case lies where the solution has it. The key gives the solution's dates for the
  grit and the bands of the lit cases, and dates no others.
- **Proved:** A case is lit whenever one of its bands, other than a Spate's grit, lies on its date in
  the key. In a Spate, cases are *linked* when a band other than grit lines up between them, and a
  case is lit just when its linked group has grit lying on both storms.
- The shaded area below a pin covers just the places and nights that its fragments could reach.
- Finds that share a bridge and an evening are drawn side by side, smaller if need be, in that
  evening's column and touching that bridge's line. Five or six overlap, with the open tag's on top.

### Moves and answers

- **Proved:** Pinning or crossing out an answer does just that, and lifts that answer's other mark.
  Doing it again takes it back. Any answer can be marked until its question is confirmed, and none
  after. No move changes the marks on a question that it isn't about.
- **Proved:** A check succeeds exactly when all its pins are right, and confirms only those. An
  accusation confirms the thrower exactly when it names them, and a wrong one lifts a doubt only
  from whoever it names.
- **Proved:** The last decision can be made when every tag and the thrower are confirmed, and not
  before. No move takes back a confirmation, a refusal or that decision. That covers moves that are
  added later, but not code that replaces the whole game, as "Start over" does.
- **Proved:** A wrong check or accusation is remembered, and adds to the tally only the first time.
- Accusing the same writer twice running does nothing, even if they've been doubted in between.
- The page doesn't say whether a mark on a tag or a doubt is right, until the player checks it,
  accuses someone or asks for a hint. The exception is a hint that leaves a choice. It goes away on
  the right pin and not on a wrong one, which is a free check.
- "On to" leads to the next water's mystery of the same number, and then through the Spates, from
  200 back to 1.

### Hints

A *slip* is a right answer that's crossed out on a tag. The proofs are about which hint is given and
what it marks, and not about its words.

- **Proved:** There's a hint for as long as any case or pin is missing or wrong. It's about a slip
  exactly when there is one, and no hint makes a slip.
- A hint takes the first slip by the order of the tags, and then of their rows. It opens the tag,
  then names the row, and never names the answer.
- **Proved:** For a slip, "Mark it for me" rubs out just the crossings-out in that row that no step
  before the next one has justified, the slip among them. That doesn't change which step is next.
- **Proved:** Any other hint is the first step of the chain that the player hasn't taken. A step is
  taken when the right answer is pinned or, if it leaves a choice, when all that it rules out is
  crossed out. So, bands' dates apart, it relies on nothing that the player hadn't marked. Steps that
  date a band are passed over, since the key does that.
- No hint takes for granted a band's date that the key doesn't show yet.
- **Proved:** For a step, "Mark it for me" takes it and undoes no other, so the next hint is a later
  one, and following them gets every pin right. It never pins a wrong answer, and never unpins or
  crosses out a right one. No hint marks more than one question.
- A hint stays, whatever is marked on the tags, until it's carried out, and it doesn't come back.
  Rubbing out a slip by hand carries out its hint. A step's hint also goes if a case or doubt from an
  earlier step is moved, and "You need no hint" goes as soon as any mark changes.
- **Proved:** Crossing out an answer on a tag, right or wrong, doesn't put a hint away unless that
  hint rules the answer out. It always puts away "You need no hint".
- **Proved:** A hint adds to the tally only once for each step, and once for each row with a slip.
- Asking notes the hint that's given, so it can add to the tally even after a mystery is closed.

### Undo

Undo takes back this tab's last move, and then the one before, and there's no redo. Ctrl+Z or Cmd+Z
does the same, except while a dialog is open. The proofs are about one press, and take it that the
page has told Undo of every move.

- The button is always on screen, with two exceptions. On a phone, the notice that the storage is
  full covers it until that's dismissed, and on a page that's pinched larger it may be out of view.
- For Undo, a move is whatever changes a mark: unrolling a case, one drag or key press that shifts it,
  one "Mark it for me", or making or lifting a pin, a crossing-out or a doubt. So a wrong accusation
  is a move just when it lifts a doubt.
- Straight after a move, Undo puts every mark back, and the earlier moves are still there to undo.
  This is **proved** for a move that changes one question and confirms nothing, and so is the rule
  that what changes no mark isn't a move. Both proofs need the tab to have seen the desk as it stood.
  That leaves out the first move after a reload, a return to saved work, or sleeping through another
  tab's changes.
- **Proved:** Undo changes the marks on one question at most, and nothing else on the desk, so never
  a confirmation, a refusal, the last decision or the tally.
- **Proved:** It passes over the moves on a question that's confirmed, or whose marks have changed
  since this tab last saw them, which keeps another tab's work. It takes a move back whenever one is
  left on any other question.
- A tab that has slept can only compare the marks with those it last saw. If another tab has changed
  a row and changed it back, or started over and played on, Undo may still take back a move from
  before that, on a row that looks the same.
- Undo opens the tag that it changes, and scrolls just far enough to show the row, the case or the
  letter, in a window of any width. It doesn't bring back a hint, and what's undone stays so after a
  reload.
- It's grayed out when there's nothing that it can take back. A reload, going to another mystery and
  "Start over", in any tab on this one, each forget the moves so far.

### Saving and tabs

- Each tab keeps its own mystery, also when it's reloaded, and "Start over" wipes only that one. A
  new tab starts at the one that the player last went to in any tab, though a tab that the browser
  duplicates or restores keeps its original's.
- Tabs on the same mystery share their work, and a move in one tab keeps what another has saved. But
  two tabs that save within milliseconds of each other may lose one move.
- Every move that there's room for is saved, even after a save has failed. A browser that's killed
  may still lose its last minute of moves.
- When the storage is full, a notice says so. Once it's dismissed, it doesn't come back while the
  storage stays full. The unsaved moves are saved with the first move that has room, unless another
  tab has saved since, on any mystery. Then they're lost, and the page shows just what's saved: at
  once, or after its next move if the tab had slept.
- A desk that can't be read costs no other site its work. A save that isn't JSON at all, such as one
  that's cut short, starts every site afresh with no notice. Its text is kept under "desks.unread",
  but the page doesn't offer it back.
- A desk with one impossible mark starts afresh, with no notice and no copy. It's **proved** that
  this happens to one that confirms a wrong answer or refuses a right one, and never to a desk that
  came from real play. That a desk comes back the same from its saved text is only tested.
- A release from before the Spates can't read their work, and drops it at its next move. That goes
  for a tab that's still open on one, too.
- **Proved:** "Start over" waits until the player has said yes. Only it, a move, Undo and going to
  another mystery write to the save that tabs share, though what they write isn't proved. Both rules
  rest on Stet's experimental model of a page.

### The screen

- From 320 px up, only the sheet scrolls sideways, and a tag can be read whole. At 320 px, a Brook's
  case can be wider than the screen.
- Where the sheet scrolls, it says which way an unseen storm lies, and each case's letter stays in
  view. In a window up to 1130 px wide, a case that's moved, by hand or by a hint, is kept in sight.
- At any zoom, a dragged case moves as many nights as the finger does, up to the calendar's ends. So
  on a page that's pinched larger, it's only brought back into sight once the finger is lifted.
- Closing the drawing of the tag that completes the set brings the whole last question into view,
  though on a pinched page part of it may be left out. The next Tab reaches its first name. Enter
  does nothing there, and nor does a tap on the same spot within a second. Looking at a drawing again
  later leaves the page where it is.
- With forced colors, light or dark, all text can be read and every mark shows. The blueprint and the
  jewels keep their own colors.

## The code

| In site/src | What's there |
|-|-|
| rules/ | The evidence, the inferences, the player's moves and their claims. Start at story.stet. |
| making/ | The generator. A save doesn't hold its mystery, so a change here can spoil saved work. |
| words/ | The letters, the keeper's guidance and hints, and the endings |
| drawing/ | The geometry of the blueprint and the jewelry |
| state/ | The saves, this tab's mystery and Undo's history. Start at moves.stet. |
| views/ | What the page shows |
| testing/ | The selectors and steps that the page tests share |

Tests lie beside the code that they're about. A page test can't keep a pinch or force colors, so two
scripts in test/ drive Chromium themselves. `stet run --watch` reloads the page as you edit it.

The page uses Stet's look, icons, dialog, tabs and shortcuts. It leaves out extra/sortable, since a
case slides along a scale and isn't put in order, and extra/zoomable, whose drag would compete with
the cases'. On a phone the blueprint scrolls sideways instead. It also leaves out extra/panes, since
the blueprint has a fixed shape, and widgets/toasts, since a refusal should stay beside its tag.
Undo doesn't use extra/undo, which brings back a whole earlier value and can't drop some steps and
keep others, as a traced tag or another tab's work calls for.
