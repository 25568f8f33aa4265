# Signs of the Road Age

A shading puzzle whose clue symbols have lost their meanings. Scholars of the far future have
unearthed a parking lot, and you work out both where the sacred cones stood and what each painted
symbol counts. A solved lot goes into the museum, with a solemn and mistaken label.

There are twelve sites that grow harder, and 99,999 generated surveys at each of three depths. A
survey's address always gives the same lot, so it can be sent to a friend. A survey may repeat a
site, and then the two share their notes: topsoil 4035 is site 5, and bedrock 11216 is site 12. In a
narrow window a survey's introduction is at the foot of the page, to leave room for the note.

It's written in Stet, whose pages are experimental. It has been tried only in Chromium.

    stet run --watch    # serves the page, and prints its address
    stet test           # runs the tests, and with --scripts the one on high contrast
    stet prove          # proves the claims
    stet release        # writes the site to site/dist

A host has to serve the page for every path, such as /sites/3.

## How to play

A sign's number is one of these:

| Meaning | The number is |
|-|-|
| adjacent | the cones in the eight bays around the sign |
| in line | the cones in its whole row and column |
| clusters | the separate groups of cones in those eight bays, where sides join and corners don't |
| distance | the steps across and down to the nearest cone |

Press or drag to mark bays, and right-click for the other mark. Press a word in the glossary to
cross it off. Point at a sign to see where it might be looking. A lot is solved when every cone is
placed and each symbol has only its true meaning left. Bare bays needn't be marked.

A press or drag is saved when it ends, and only then reaches the museum and other tabs. Until then a
pinch, an interruption, a reload or another tab's change to the lot takes it back, and it leaves
nothing behind. Once a finger has begun to drag, the browser doesn't take a second one for a pinch.

When a press closes a dialog or opens a lot, further presses in the same place do nothing for half a
second, so a double click or tap changes no note, Undo or Redo. The same place is within 16 pixels
for a mouse, or 48 for a finger. Presses elsewhere, keys, and quick presses on a lot that's already
in view all count.

The note beside the lot objects to a symbol with no meaning left, then to two that are settled on
the same one, and then to a sign that can't be right. Once every bay is marked, it also weighs signs
together. It names the first symbol in the glossary that has no meaning left that suits all of its
signs, or failing that, a smallest group that can't each have a suitable meaning of their own. If
there's still no objection, it says "Nearly there". An objection costs no consultation.

The arrow keys and Space work on the lot. C and B choose cones or bare ground, S supposes, H asks for
a hint, and Ctrl+Z undoes. A hint first says where to look, then why, and then makes the notes.

In a high-contrast theme the lot keeps its own colors, and the glossary takes the theme's. A sign that
hasn't faded has a contrast of at least 3 to 1 with its ground.

Your notes are kept in the browser. Start over asks first, even on a solved lot, and clears nothing
until you confirm it. "Keep my notes" has the focus, and it or Escape leaves the notes, the hint, Undo
and Redo as they were. While it's asking, no key or press changes the lot. The button that confirms
is in the other half of the window from the eraser, so a double press can't reach it. One Undo takes
back a Start over.

A solved lot stays in the museum, where its label can be read whatever becomes of its notes. The dig
shows the label only while it's solved. Its credit counts the hints up to the first time that the lot
was solved, including any before a Start over, and never changes. A survey that repeats a site shares
that credit too. An exhibit that was saved before credits were kept has the count that its lot had by
then. The museum leads back to every unsolved survey that has notes, and to the newest at each depth.

### A hint that finds a mistake

A mistake comes first once a single step shows it up, and the hint begins "One of your notes can’t be
right." That includes crossing off a symbol's true meaning, if each meaning that you've left it can be
disproved in one step. It takes at most a hint for each, and the last brings back what isn't disproved.

Whenever a hint's third press would leave a symbol with no meaning, those that haven't been disproved
come back. The explanation ends by saying so, and names each such symbol. That goes by your notes as
they stand, whether you made them before asking or after.

### A hint that settles a symbol

When a hint settles what a symbol means, it also crosses that meaning off for every other symbol that
still has it, and carries on from any symbol that this settles. A hint that begins "No two symbols
share a meaning" deals with all the other symbols at once, and carries on likewise. It goes only by
what can be proved, so it doesn't carry on from a symbol that's settled only with the help of a guess.

It's still one hint, one consultation and one step of Undo. The first press speaks only of its
argument. The explanation gives that, and then each symbol that's settled, with its meaning and any
symbols that lose it, in the order that they follow. The glossary highlights the crossings that are
still to be made, and the third press makes those and no others.

If you make some of the crossings by hand, the hint stays until the rest are made. Should that leave
a symbol with no meaning, it waits out of sight until you bring one back. A correction goes if you rub
out the mistake before making any. Your own presses, Keep and "Rule it out" cross off nothing extra.

### Trying a supposition

Suppose works on an unsolved lot that has no objection and no open trial. Your next press chooses the
supposition and opens a trial. It's one unmarked bay, with the mark that the press would have made,
or one meaning of a symbol that has several left, which pencils out its others. Other presses on the
lot or the glossary do nothing. Suppose again, or Escape, cancels the choosing, and so does anything
else that changes the notes, such as Undo or another tab.

Your earlier notes are ink. In a trial, new marks and crossings are pencil. No press or drag changes
the ink or the supposition, so a supposed meaning can't be crossed off. A drag passes over them, and
one that begins on them does nothing, as on a sign. Objections, "Nearly there", fading and chalk go
by ink and pencil together. Pencil never solves a lot, but the note says when keeping it would.

| Ending | What it does |
|-|-|
| Discard | removes all pencil, with the supposition |
| Keep | turns it all to ink |
| Rule it out | discards it and inks the supposition's opposite, at no consultation |

"Rule it out" has to be earned, and never sees the answer. Start from the ink and the supposition. A
pencil note *follows* if its opposite, added to those and to the notes that already follow, would
leave some sign that can't be right, or settle two symbols on one meaning. The order in which you
made them doesn't matter. The button is on just when the ink, the supposition and the notes that
follow draw an objection by themselves. If there's an objection only with other pencil notes, the note
says that your argument has a gap, and every pencil note that doesn't follow is flagged "!". It takes
your ink on trust, so wrong ink can rule out something true. An objection says "Bring back a meaning."
only outside a trial.

Hint is off while you're choosing or in a trial. A hint that was showing is put aside, and afterwards
returns at the same stage, free, if it still applies. Like any hint, it goes in a reload, or when
another tab changes the lot.

The supposition, each stroke or crossing, and each ending is one step of Undo. Undoing an ending
reopens the trial as it was, with any hint that it had put aside. A trial is saved in pencil, shows
in other tabs, and counts as notes for the museum and for Start over. Older saves load as ink.

## The rules it keeps

The proofs are about the rules, in site/src/rules and saving.stet, apart from the one on Start over.
That the page uses those rules as it should, and all that it says, draws and stores, is only tested.
A proof says that an answer is right if one comes. Only finding a hint is also proved to finish.

### Proved

**Each meaning counts what the table above says,** for any bay and any cones. `Answer.fits` accepts
just the answers that keep the rules, and everything below is proved against it (answer.stet).

**A symbol means the same thing everywhere, and no two share a meaning.** An answer has room for
just one meaning for each symbol. That no two share one, and that every sign's number is right, is
checked each time a puzzle is made, and it's proved that no `Puzzle` escapes that check.

**The clues settle both glossary and grid.** Any answer that fits a puzzle's signs has the same cones
and the same meanings as the puzzle's own. Notes count as solving it just when they have those cones,
and leave each symbol only that meaning (puzzle.stet).

**Hints never rely on a meaning that the player couldn't yet prove.** The code that finds a hint is
never given the answer. For any puzzle and any notes (hint.stet and inquiry.stet):

- A hint builds only on notes of yours that can be argued from a blank lot, reading at most two signs
  at each step. So a guess that can't yet be proved is never built on, even if it's right. That it
  accepts every note that can be argued is only tested.
- It tells you at least one thing that you haven't noted. That follows from the notes that it accepts
  and the signs that it cites, and is true, however wrong your other notes are.
- When it carries on through the glossary, each symbol that it calls settled does have that meaning,
  and needs no guess for it. If it settles a symbol, no other is left with that meaning. It lists just
  the crossings that it has proved and that you haven't made. A hint about the ground doesn't carry on
  (settling.stet).
- The marks that a two-sign hint sketches follow from the accepted notes, its supposition and the
  first sign, and are enough to break the second. No other hint sketches marks.
- A mistake is pointed out only once it can be proved from the accepted notes. It comes first if it
  takes another symbol's meaning, breaks a sign, or makes one sign force marks that break another. A
  mistake that needs a longer argument waits. That covers a wrong mark on the ground, and a symbol
  whose remaining meanings can each be disproved in one such step. That mending such a symbol takes
  at most one hint for each of them is only tested.
- A hint counts as a correction just when its argument goes against a mark that you've made, or
  crosses off a meaning of such a symbol. It never blames notes that are all right, even if you've
  changed them since asking.
- A hint goes once you've followed it, or taken back a note that it rests on. That includes a crossing
  that it left unsaid because you had made it. Otherwise, once you've made one of its crossings by
  hand, it still applies until all are made.
- Following it makes the notes that it argues or lists, and no others. It takes back a mark only to
  make the opposite one. It takes back crossings only if a symbol would have no meaning left, and only
  those that it hasn't proved, so that symbol gets its true meaning back.
- The symbols that it warns of are just those that following it would give a meaning back, whatever
  you've noted since asking. That the explanation then names them is only tested.

**Hints never run out.** On any puzzle, whatever you've noted, there's a hint unless the lot is solved
or a symbol has had every meaning crossed off. Finding it always ends, and can't panic unless the
stack runs out. rules/proofs/dead_ends.stet has the argument.

**An objection means that the notes can't all be right,** though it never sees the answer, and the
symbols or the sign that it names do conflict with them. Signs are weighed together only when every
bay is marked and there's no simpler objection, and then it names the first symbol or a smallest
group, as above. A sign that fades as spent comes out right however the rest is filled in
(standing.stet and sharing.stet).

**A lot with every bay marked draws no objection just when its ground is right and no true meaning is
crossed off.** That the page then says "Nearly there" is only tested. A hint that's showing hides
that note, and any objection.

**A press or drag changes just the bays on its path that were like its first,** and never a sign's
bay or the glossary.

**A save that's read back gives just the notes that were put in it,** with the same ink, supposition
and pencil. No save can put a cone on a sign or off the lot.

**A trial never changes your ink, and Discard leaves exactly the notes that you had before it.** A
trial opens just on an unmarked bay, or on one of a symbol's several meanings. Pencil can then change
any note but the ink and the supposition, and Keep inks just what's there (work.stet).

**If your ink is right, "Rule it out" never inks anything false,** whatever you've pencilled. It inks
the supposition's opposite and nothing else, and the code is never given the answer. It's allowed just
when the ink, the supposition and the notes that follow draw an objection. Every pencil note that
follows is counted, in whatever order you made them, and two notes can't count by each resting on the
other. There's a gap just when the objection needs pencil that doesn't follow, and the gap lists all
of that pencil and no other (argument.stet).

**Counting a hint adds one to a lot's credit until the lot is in the museum, and nothing after that.**
Putting a lot in the museum removes no exhibit, and changes no credit (saving.stet). That each hint is
counted just once is only tested.

**Start over's clearing runs only after a question has been answered yes,** on any screen (app.stet).
That rests on Stet's experimental model of a page.

### Checked as it runs

A site is solved when it's opened, and the page panics if its signs don't settle it. The generator
throws away any lot that it can't solve.

### Only tested

- That the twelve sites can be solved, and that the generator finds a puzzle. Every survey has been
  generated once, outside a browser, and the tests try a sample.
- That a survey's address gives the same lot as ever. story/dig.tests pins a hundred at each depth,
  and a page test opens one. A change to the reasoner can alter them, as well as one to the generator.
- That just bedrock surveys and the last four sites need two signs at once.
- That following hints finishes a lot, which hint is the easiest, and that one stays until it's
  followed. None is offered while a symbol has had every meaning crossed off.
- That a sign objects, or fades, as soon as it should on a lot that's partly marked. That's compared
  with trying every way to fill in a 3 by 3 lot.
- The words of hints, objections, definitions and labels. The hints of every site are also read back,
  from blank and from scribbled notes, and compared with what they've proved. That includes saying
  which meanings a sign has ruled out on the way, and naming each crossing that's then made.
- That a hint names every symbol that it settles, in order, and starts from no other. That's also
  compared with a slow model, on every glossary of four symbols that could be right.
- That a hint is one consultation and one step of Undo, and that nothing else crosses off extra.
- The path that a stroke takes.
- When Suppose works, the choosing, that pencil solves no lot, and that a hint is put aside and returns.
- That the lot and the tools stay still through a trial, and that site 12 and a survey fit 390 by 800
  with their endings and note. That's also tried with a long explanation on each, which is set in
  smaller type.
- That a lot goes into the museum when it's first solved by a move that stands, that nothing else on
  the page changes its credit, and that the museum and the dig show the same label.
- That a touch that's taken back changes no save, in this tab or another.
- Start over's question: its words and focus, that nothing reaches the lot from behind it, and that
  its yes is never where the eraser was. That's tried at eleven widths, from 200 to 1920.
- That the rest of a double press is dropped, after each dialog on a dig and links that open a lot.
- That with forced colors, light or dark, every symbol and number has that contrast, and each state of
  a bay or a meaning shows. test/high_contrast.mjs compares pictures, with the theme emulated.
- Everything on the page: which values it gives the rules, what's drawn, the pointer, touch and keys,
  Undo, the browser's storage, two tabs, and what the museum lists.

## The code

| In site/src | |
|-|-|
| rules/ | The puzzle, the reasoner, the generator, hints and trials. It has no vars or views. |
| rules/proofs/ | Lemmas, which are never run |
| story/ | The sites, the surveys, and the words of hints and labels |
| session.stet, collection.stet, saving.stet | The state of a dig and of the museum, and what's saved |
| double_press.stet | Drops the rest of a double press that has uncovered something |
| views/, app.stet | What's drawn, and the addresses |

It uses Stet's look, icons, dialog, tooltips, shortcuts and extra/undo. The glossary doesn't use
extra/data_table, since it's a few rows of toggle buttons with nothing to sort, filter or select.
Hints aren't toasts, since they have to stay while the player works.
