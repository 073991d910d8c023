# The River's Lost Property

A deduction puzzle in HTML and SVG. People have dropped jewelry from the bridges, and caddisfly
larvae have built the bits into their cases, one ring a night. Read the cases like tree rings to
learn who lost what, where and when.

1. **Unroll** each case on the blueprint, and slide it (by dragging, or with the arrow keys) until
   its bands line up with the others'. Only the flood grit of a storm is dated for you.
2. **Pin** each find to an owner, a bridge and an evening, with the help of the letters, and check
   its tag. A right answer redraws the piece in exploded view.
3. **Name** the writer who got the day wrong, read why, and decide whether their piece goes back.

A hint first says where to look, then gives the reasoning, and then makes the marks. "Undo" takes back
your moves, one at a time. There are 200 numbered mysteries in each of four waters (Brook, Stream,
River and Spate), and your work on each is kept in the browser.

    stet run --watch                 # serves the page, and needs Node 22.15 or later
    stet prove --thorough            # proves the claims
    stet test --thorough --scripts   # runs the tests, some of them in Chromium, and needs Python 3.10 or later

It's written in Stet, whose pages are experimental. It has only been tried in Chromium.

## Limits

- A browser that's killed may lose its last minute of moves.
- Two tabs that save within milliseconds of each other may lose one move.
- Moves that are made while the storage is full are saved with the first move that has room, unless
  another tab has saved since, on any mystery. Then they're lost, and the page shows just what's
  saved: at once, or after its next move if the tab had slept.
- A release from before the Spates can't read their work, and drops it at its next move. That goes
  for a tab that's still open on one, too.
- A tab that has slept can only compare the marks with those it last saw. If another tab has changed
  a row and changed it back, or started over and played on, Undo may still take back a move from
  before that, on a row that looks the same.
- On a phone, the notice that the storage is full covers Undo until it's dismissed. Once it has been,
  it doesn't come back while the storage stays full.
- A save that's cut short starts every mystery afresh, with no notice. Its text is kept under
  "desks.unread", but the page doesn't offer it back.
- A desk with one impossible mark starts afresh, with no notice and no copy.
- Accusing the same writer twice running does nothing, even if they've been doubted in between.
- A hint that's asked for after a mystery is closed can still add to its tally.
- A hint that leaves a choice goes away only on the right pin, which is a free check.
- On a page that's pinched larger, Undo or part of the last question may be out of view. At 320 px, a
  Brook's case can be wider than the screen.

## The rules

From the brief:

- Fragments only travel downstream, and no larva uses one before it fell.
- One piece was thrown on purpose, and its owner's letter gets the day wrong.
- Each mystery has exactly one solution, which needs no guessing, and a hint can always point to
  the next sound inference.

The brief's rules say only that a piece fell no later and no lower than its fragments, so these were
added to close the other ends. The page lists them under "How to read a case".

- A fragment is used on the night that it falls, or one of the next two.
- No fragment gets past the mill pond.
- Each kind of band came down on one night, and lint comes every Monday.
- Each writer lost one thing. Apart from the thrower's day, each letter is right about the thing,
  the bridge and the day.
- The summer is the first two, three or four weeks of July, and nothing happened outside it.

A Spate has 28 evenings, five bridges, eight cases and five finds, and differs in these ways:

- Flood grit came down twice, exactly a week apart. The sheet and the key date both storms.
- No case holds both. Some two cases, one with each storm, share another band.
- Cases are linked when a band other than grit lines up between them. A linked group lights up just
  when it has grit lying on both storms, and the key then dates its bands.
- Just one case has grit as its only band. It fits on the sheet at either storm, and never lights up.
  Its fragments tell which storm it has. The other seven can all be lit.
- A letter says "one of the storms", and has the day right if that's true of either.
- On the two nights after each storm, and no others, a larva below the mill can use a fragment that
  fell above it, that night or on one of the two before. The pond shows those four nights.
- At least one find fell above the mill and turns up only below it, and at least two didn't fall from
  the bridge just above their highest fragment. In at least 40 Spates, a find fell below the mill and
  turns up only on overflow nights.
- The keeper and "How to read a case" give a Spate's rules there, and nowhere else. Hints say why a
  case has one storm and not the other, and why a find could or couldn't have passed the pond.

A player also relies on these:

- "On to" leads to the next water's mystery of the same number, and then through the Spates, from
  200 back to 1.
- The shaded area below a pin covers just the places and nights that its fragments could reach.
- No hint takes for granted a band's date that the key doesn't show yet.
- Where the sheet scrolls, it says which way an unseen storm lies, and each case's letter stays in
  view. A case that's moved, by hand or by a hint, is kept in sight.
- At any zoom, a dragged case moves as many nights as the finger does, up to the calendar's ends. So
  on a page that's pinched larger, it's only brought back into sight once the finger is lifted.
- Closing the drawing of the tag that completes the set brings the whole last question into view, and
  the next Tab reaches its first name. Enter does nothing there, and nor does a tap on the same spot
  within a second. Looking at a drawing again later leaves the page where it is.
- From 320 px up, only the sheet scrolls sideways, and a tag can be read whole.
- With forced colors, light or dark, all text can be read and every mark shows. The blueprint and the
  jewels keep their own colors.
- A lit case lies where it truly belongs, and a date in the key is the true one.
- Finds that share a bridge and an evening are drawn side by side, smaller if need be, in that
  evening's column and touching that bridge's line. Five or six overlap, with the open tag's on top.
- A move changes only the marks that it's about, and what's confirmed stays so until they start over.
- The page doesn't say whether a tag's pin or a doubt is right, until they check it, accuse someone
  or ask for a hint.
- A *slip* is a right answer that's crossed out on a tag. A hint that's asked for is about a slip
  just when there is one: the first by the order of the tags, and then of their rows. It opens the
  tag, then names the row, and then rubs out each crossing in that row that no step before the next
  one has justified. It never names the answer.
- Until they ask, crossing out a right answer looks just like crossing out a wrong one. So a hint
  stays, whatever is marked on the tags, until it's carried out, and it doesn't come back. Rubbing
  out a slip by hand carries out its hint. A step's hint also goes if a case or doubt from an
  earlier step is moved, and "You need no hint" goes as soon as any mark changes.
- The tally counts each hint and each wrong answer once, and hints about slips once for each row.
- Each tab keeps its own mystery, also when it's reloaded, and "Start over" wipes only that one. A
  new tab starts at the one that the player last went to in any tab, though a tab that the browser
  duplicates or restores keeps its original's. Tabs on the same mystery share their work.
- A move in one tab keeps what another has saved, and a desk that can't be read costs no other site
  its work. A save that isn't JSON at all starts every site afresh.
- Every move that there's room for is saved, even after a save has failed.
- A published mystery never changes, since a save holds only its number and the player's marks.

"Undo" is always on screen. Ctrl+Z or Cmd+Z does the same, except while a dialog is open.

- It takes back this tab's last move, and then the one before. Straight after a move, it puts every
  case, pin, crossing-out and doubt back just as it was. What's undone stays so after a reload.
- For Undo, a move is whatever changes a mark: unrolling a case, one drag or key press that shifts it,
  one "Mark it for me", or making or lifting a pin, a crossing-out or a doubt. So a wrong accusation
  is a move just when it lifts a doubt.
- It never takes back a confirmation, a refusal, the last decision or anything in the tally, and it
  doesn't bring back a hint. It passes over the moves on a traced tag, and on the doubts once the
  thrower is named.
- It passes over the moves on a case, a tag's row or the doubts if another tab has since changed that
  one, so that tab's work is kept.
- It opens the tag that it changes, and scrolls just far enough to show the row, the case or the
  letter, in a window of any width.
- It's grayed out when there's nothing that it can take back. A reload, going to another mystery and
  "Start over", in any tab on this one, each forget the moves so far. There's no redo.

## What's proved

The proofs are about the game's rules. None says what's drawn, that a button makes the move that it
names, or that a move gets saved. Nor do they rule out a panic or an endless search.

Here a *question* is one thing to work out: where a case lies, a band's date, a row of a tag, or who
the thrower is. The *marks* are where the cases lie, the pins, the crossings-out and the doubt. A
*desk* is all that a player has done to one mystery.

**Every mystery.** A generator proposes summers at random, and `certify` checks each one at run
time, as it's made. The page can only show one that passed. Of any that passes:

- Exactly one solution fits the evidence, under the rules of the river and the letters above, as
  `Story.fits` states them.
- In that solution, no fragment is upstream of its bridge, earlier than its evening or more than two
  nights later. None is past the mill pond, except on a Spate's four overflow nights. Just one find's
  owner gets the day wrong.
- A chain of steps answers every question. Each applies one of 16 kinds of inference to what the
  steps before it established, and none rules out a right answer.

**Hints.** These are about which hint is given and what it marks, and not about its words.

- There's a hint for as long as any case or pin is missing or wrong.
- It's about a slip exactly when there is one. "Mark it for me" then rubs out just the unjustified
  crossings in that row, the slip among them, and doesn't change which step is next. No hint makes
  a slip.
- Otherwise it's the first step of that chain that the player hasn't taken. A step is taken when the
  right answer is pinned or, if it leaves a choice, when all that it rules out is crossed out. Steps
  that date a band are passed over, since the key does that.
- So, bands' dates apart, it relies on nothing that the player hadn't marked when they asked.
- "Mark it for me" takes that step and undoes no other, so the next hint is a later one, and
  following them gets every pin right. It never pins a wrong answer, never unpins or crosses out a
  right one, and leaves the marks on other questions alone.
- Crossing out an answer on a tag doesn't put a hint away, unless that hint rules the answer out. It
  always puts away "You need no hint".

**Lit cases and the key.** These go by where each case was last put down. That a case goes out
as it's dragged away is only tested.

- A lit case lies where the solution has it, and each date in the key is the solution's.
- The key dates the grit and the bands of the lit cases, and no others.
- A case is lit whenever one of its bands, other than a Spate's grit, lies on its date in the key.
- In a Spate, a case is lit just when its linked group has grit lying on both storms.

**Moves.**

- Pinning or crossing out an answer does just that, and lifts that answer's other mark. Doing it
  again takes it back. Any answer can be marked until its question is confirmed, and none after.
- None of the moves (pinning, crossing out, rubbing out, checking, accusing, asking for a hint and
  deciding) changes a pin or a crossing-out on another question.
- A check succeeds exactly when all its pins are right, and confirms only those. An accusation
  confirms the thrower exactly when it names them, and a wrong one lifts a doubt only from whoever
  it names.
- Nothing wrong is ever confirmed, and nothing right is refused. A damaged save that says otherwise
  starts that mystery afresh.
- A wrong check or accusation is remembered, and adds to the tally only the first time. A hint adds
  to it only once for each step, and once for each row with a slip.
- The last decision can be made when every tag and the thrower are confirmed, and not before.
- No move takes back a confirmation, a refusal or that decision. That covers moves that are added
  later, but not code that replaces the whole game, as "Start over" does.
- A desk that came from real play is never mistaken for a damaged one, and gives back the same game.
- "Start over" waits until the player has said yes. Only it, a move, Undo and going to another mystery
  write to the save that tabs share, though what they write isn't proved. Both rules rest on Stet's
  experimental model of a page.

**Undo.** These are about one press, and take it that the page has told Undo of every move.

- Straight after a move, Undo is offered, and puts every mark back. The earlier moves are still there
  to undo. Here a move changes the marks on one question, and confirms nothing.
- What changes no mark gives Undo nothing more to take back.
- Those two are proved only when this tab had already seen the desk as it stood. That leaves out the
  first move after a reload or a return to saved work, and the first after sleeping through another
  tab's changes.
- One "Mark it for me" marks no more than one question.
- Undo changes the marks on one question at most, and nothing else on the desk.
- It never changes a question that's confirmed, or one whose marks have changed since this tab last
  saw them. It does take a move back whenever one is left on any other question.

## What's only tested

- That the generator finds a mystery at all. All 800 are made in the tests.
- What a Spate is made of: no case with both storms, the two that share a band, the one with only
  grit, and where its finds fell. All 200 are checked.
- That none of the 800 has changed. Fingerprints cover every bridge, ring and letter, the answers,
  and what each step concludes. They leave out the page's wording, which is free to change. They're
  also taken in JavaScript, which is what a player runs.
- That the letters' words mean what the rules do. A separate plain reader goes by those words, tries
  every answer, and finds just the solution that each of the 800 accepts.
- That a step's words are right. A separate skeptic reads every explanation in the 800, checks each
  statement against the evidence and the earlier hints, and works out the conclusion again, with no
  trial and error. Each of the 16 kinds, with its nudge, is also compared with wording that was
  worked out by hand.
- That the key has a band's date before a hint relies on it, when hints alone solve each of the 800,
  and from randomly muddled desks.
- That the page offers a hint at every stage, and gives nothing away unasked.
- Which of several slips comes first, and what the keeper says of it. That asking notes the hint
  that's given, and that a hint which has gone doesn't come back.
- That a desk comes back the same from its saved text, that each site keeps its own, and that a move
  starts from the newest save. Runs of moves in three tabs, with the storage full at random, check
  that each move with room is saved and costs no other tab its work.
- That each tab keeps its own mystery.
- That the page gives every move to the history, saves what's undone, and forgets the moves when it
  should, also with two tabs.
- That several presses of Undo in a row each put back the right marks. Long runs of moves and undoing
  are compared with a pile of copies.
- All that's drawn, dragging, scrolling and the keys. The order of the bridges, the cases and the
  mill is checked for all 800, and the rest for a few.
- Drags on a pinched page, and the contrast of each text and mark under forced colors. Both use
  Chromium's emulation, and neither has been tried on a real phone or in Windows.

A Spate should open within a second, and that was only measured by hand. In Chromium on a desktop
machine, each of the 200 loaded in under half a second. No. 26 takes the longest to make.

## The code

| In site/src | |
|-|-|
| rules/ | The evidence, the inferences, the player's moves and all the claims. Start at story.stet. |
| making/ | The generator. A save doesn't hold its mystery, so a change here can spoil saved work. |
| words/ | The letters, the keeper's guidance and hints, and the endings |
| drawing/ | The geometry of the blueprint and the jewelry |
| office.stet, views/ | The page's state, and what it shows |

A page test can't keep a pinch or force colors, so two scripts in test/ drive Chromium themselves.

The page uses Stet's look, icons, dialog, tabs and shortcuts. It leaves out extra/sortable, since a
case slides along a scale and isn't put in order, and extra/zoomable, whose drag would compete with
the cases'. On a phone the blueprint scrolls sideways instead. It also leaves out extra/panes, since
the blueprint has a fixed shape, and widgets/toasts, since a refusal should stay beside its tag.
Undo doesn't use extra/undo, which brings back a whole earlier value and can't drop some steps and
keep others, as a traced tag or another tab's work calls for.
