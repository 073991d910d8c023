# The River's Lost Property

A deduction puzzle in HTML and SVG. People have dropped jewelry from the bridges, and caddisfly
larvae have built the bits into their cases, one ring a night. Read the cases like tree rings to
learn who lost what, where and when.

1. **Unroll** each case on the blueprint, and slide it (by dragging, or with the arrow keys) until
   its bands line up with the others'. Only the storm's flood grit is dated for you.
2. **Pin** each find to an owner, a bridge and an evening, with the help of the letters, and check
   its tag. A right answer redraws the piece in exploded view.
3. **Name** the writer who got the day wrong, read why, and decide whether their piece goes back.

A hint first says where to look, then gives the reasoning, and then makes the marks. There are 200
numbered mysteries in each of three sizes, and your work on each is kept in the browser.

    stet run --watch                 # serves the page, and needs Node 22.15 or later
    stet prove --thorough            # proves the claims
    stet test --thorough --scripts   # runs the tests, some of them in Chromium

It's written in Stet, whose pages are experimental. It has only been tried in Chromium.

## The rules

From the brief:

- Fragments only travel downstream, and no larva uses one before it fell.
- One piece was thrown on purpose, and its owner's letter gets the day wrong.
- Each mystery has exactly one solution, which needs no guessing, and there's always a hint.

The brief's rules say only that a piece fell no later and no lower than its fragments, so these were
added to close the other ends. The page lists them under "How to read a case".

- A fragment is used on the night that it falls, or one of the next two.
- No fragment gets past the mill pond.
- Each kind of band came down on one night, and lint comes every Monday.
- Each writer lost one thing. Apart from the thrower's day, each letter is right about the thing,
  the bridge and the day.
- The summer is the first two, three or four weeks of July, and nothing happened outside it.

## What's proved

A generator proposes summers at random, and `certify` checks each one as it's made. The page can
only show one that passed. These are proved of every mystery that passes, for calls that return:

- Its solution fits the evidence, and any story that fits gives the same answers. "Fits" is the
  rules above, as `Story.fits` states them.
- In that solution, no fragment is upstream of its bridge or earlier than its evening.
- A chain of steps answers every question. Each applies one of 14 kinds of inference to what the
  steps before it established, and none rules out the answer of a story that fits.

And these of every game:

- There's a hint for as long as any case or pin is missing or wrong. It's one of those steps, and
  is about something that the player hasn't got right yet.
- A check succeeds exactly when all its pins are right, and nothing wrong is ever confirmed, even
  from a damaged save.
- The last decision can't be made until everything is confirmed, and deciding again doesn't
  change it.

## What's only tested

- That the generator finds a mystery at all. All 600 are made in the tests.
- That the letters' words mean what the rules do. A separate plain reader goes by those words, tries
  every answer, and finds exactly one solution to each of the 600.
- That hints come in order, and that following them finishes the mystery. Every hint is put into
  words in the tests, but only a few are compared with wording that was worked out by hand.
- Which cases light up as matched, all that's drawn, dragging, the keys and saving.

## The code

| In site/src | |
|-|-|
| rules/ | The evidence, the inferences, the player's moves and all the claims. Start at story.stet. |
| making/ | The generator. A save doesn't hold its mystery, so a change here can spoil saved work. |
| words/ | The letters, the hints and the endings |
| drawing/ | The geometry of the blueprint and the jewelry |
| office.stet, views/ | The page's state, and what it shows |

The page uses Stet's look, icons, dialog and tabs. It leaves out extra/sortable, since a case slides
along a scale and isn't put in order, and extra/zoomable, whose drag would compete with the cases'.
On a phone the blueprint scrolls sideways instead. It also leaves out extra/panes, since the
blueprint has a fixed shape, and widgets/toasts, since a refusal should stay beside its tag.
