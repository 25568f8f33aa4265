# Signs of the Road Age

Signs of the Road Age is a shading puzzle whose clue symbols have lost their meanings. Scholars of
the far future have unearthed a parking lot, and you work out both where the sacred cones stood and
what each painted symbol counts. A solved lot goes into the museum, with a solemn and mistaken label.

## Running it

The game is a web page with no server. It's written in Stet, whose pages are experimental, and it has
been tried only in Chromium.

    stet run --watch    # serves the page, and prints its address
    stet test           # runs the tests, and with --scripts the one on high contrast
    stet prove          # proves the claims
    stet release        # writes the site to site/dist

A host has to serve the page for every path, such as /sites/3.

## Your first lot

The page opens on site 1, which has four signs. Each is a symbol and a number.

| | A | B | C | D |
|-|-|-|-|-|
| **1** | | | Spear 0 | |
| **2** | | | | |
| **3** | | Ladle 3 | Ladle 4 | |
| **4** | | | | Spear 4 |

The glossary offers two meanings here. "Adjacent" counts the cones in the eight bays around a sign,
and "in line" counts those in its row and column.

1. The Spear 4 at D4 has only two free bays around it, so it can't be counting those. In the
   glossary, press "adjacent" beside the Spear to cross it off. The Spear means "in line".
2. No two symbols share a meaning, so press "in line" beside the Ladle. The Ladle means "adjacent".
3. The Spear 0 at C1 allows no cone in its row or column. Press Bare, and then A1, B1, D1, C2 and C4.
   That sign fades, since it has no more to say.
4. The Spear 4 at D4 now has just four free bays in line with it. Press Cone, and then D2, D3, A4
   and B4.
5. The Ladle 4 at C3 has three cones around it, and only one bay left for the fourth. Press B2.

That solves the lot, though A2 and A3 were never marked. Its label calls it the "Shrine of the
Keepers of Custom", and ends "Restored by the visitor, unaided." Press "Next site" to go on.

## The rules of play

### The puzzle

A sign's number is one of these four things.

| Meaning | The number is |
|-|-|
| adjacent | the cones in the eight bays around the sign |
| in line | the cones in its whole row and column |
| clusters | the separate groups of cones in those eight bays, where sides join and corners don't |
| distance | the steps across and down to the nearest cone |

A symbol means the same thing all over a lot, and no two share a meaning. No cone stands on a sign.
The signs settle both the glossary and the ground, so each lot has one answer. It's solved when you've
placed just its cones, and left each symbol only its true meaning. Bare bays needn't be marked.

### Sites and surveys

There are twelve sites that grow harder, and 99,999 generated surveys at each of three depths. Only
the last four sites and the bedrock surveys need two signs to be weighed at once.

A survey's address always gives the same lot, so it can be sent to a friend. A survey may repeat a
site, and then the two share their notes and their credit. Topsoil 4035 is site 5, and bedrock 11216
is site 12.

### Making notes

Your notes are the marks on the ground and the crossings in the glossary. Press or drag to mark bays
with the chosen tool, and right-click or hold Shift for the other mark. Press a word in the glossary
to cross it off. Pressing again rubs out a mark or a crossing. Your own presses, and a trial's endings,
cross off nothing extra.

Point at a sign to see in chalk where it might be looking. A sign fades once its symbol is settled on
one meaning and no further mark could change its number.

The arrow keys and Space work on the lot. C and B choose cones or bare ground, S supposes, H asks for
a hint, and Ctrl+Z undoes.

### Objections

The note beside the lot objects when your notes can't all be right, and that costs no consultation.
It makes the first of these objections that applies.

1. A symbol has no meaning left. Outside a trial, the note adds "Bring back a meaning."
2. Two symbols are settled on the same meaning.
3. A sign can't be right.
4. Every bay is marked, and a symbol has no meaning left that suits all of its signs. The note names
   the first such symbol in the glossary.
5. Every bay is marked, and some symbols can't each have a suitable meaning of their own. The note
   names a smallest such group.

If every bay is marked and there's no objection, the note says "Nearly there".

### Hints

The first press of Hint says where to look, the second says why, and the third makes the notes.
However much it does, a hint is one consultation and one step of Undo. It builds only on those of your
notes that can be proved, and never on a guess, even a right one.

Hint is off on a solved lot, while a symbol has had every meaning crossed off, and while you're
choosing a supposition or trying one.

### Trials

Suppose works on an unsolved lot that has no objection and no open trial. Your next press chooses the
supposition and opens a trial. You can choose one unmarked bay, which gets the mark that the press
would have made, or one meaning of a symbol that has several left, which pencils out its others. Other
presses on the lot or the glossary do nothing. Suppose again, or Escape, cancels the choosing, and so
does anything else that changes the notes, such as Undo or another tab.

Your earlier notes are ink, and in a trial new ones are pencil. No press or drag changes the ink or
the supposition, so a supposed meaning can't be crossed off. Objections, "Nearly there", fading and
chalk go by ink and pencil together. Pencil never solves a lot, but the note says when keeping it
would. A trial has three endings.

| Ending | What it does |
|-|-|
| Discard | It removes all pencil, with the supposition. |
| Keep | It turns all pencil to ink. |
| Rule it out | It discards the pencil and inks the supposition's opposite, at no consultation. |

"Rule it out" has to be earned, and never sees the answer. Start from the ink and the supposition. A
pencil note *follows* if its opposite, added to those and to the notes that already follow, would
leave some sign that can't be right, or settle two symbols on one meaning. The order in which you
made them doesn't matter. The button is on just when the ink, the supposition and the notes that
follow draw an objection by themselves. If there's an objection only with other pencil notes, the note
says that your argument has a gap, and every pencil note that doesn't follow is flagged "!".

### Undo and Start over

Each press or drag, crossing, supposition and ending is one step of Undo. Undoing an ending reopens
the trial as it was, with any hint that it had put aside.

Start over clears your notes, including any trial, and one Undo takes that back. It asks first, even
on a solved lot, and clears nothing until you confirm it. While it's asking, no key or press changes
the lot. "Keep my notes" has the focus, and it or Escape leaves the notes, the hint, Undo and Redo as
they were.

### Saves and the museum

Your notes are kept in the browser, and show in its other tabs. A trial is saved in pencil, and a save
from before there were trials loads as ink.

A dig shows its label only while it's solved. But a solved lot stays in the museum, where its label
can be read whatever becomes of its notes. The museum also leads back to the newest survey at each
depth, and to every unsolved survey that has notes in ink or pencil.

A label's credit counts the hints up to the first time that the lot was solved, including any before
a Start over, and never changes. An exhibit that was saved before credits were kept has the count that
its lot had by then.

### Small screens and high contrast

In a narrow window a survey's introduction is at the foot of the page, to leave room for the note. A
long explanation is set in smaller type. The lot and the tools stay still through a trial.

In a high-contrast theme the lot keeps its own colors, and the glossary takes the theme's. A sign that
hasn't faded has a contrast of at least 3 to 1 with its ground.

### Fine points of presses

**A drag** changes just the bays on its path that were like its first. It passes over signs, and in a
trial over the ink and the supposition. One that begins on any of those does nothing.

**A press or drag is saved when it ends,** and only then reaches the museum and other tabs. Until then
a pinch, an interruption, a reload or another tab's change to the lot takes it back, and it leaves
nothing behind. Once a finger has begun to drag, the browser doesn't take a second one for a pinch.

**A double press doesn't go through.** When a press closes a dialog or opens a lot, further presses in
the same place do nothing for half a second, so a double click or tap changes no note, Undo or Redo.
The same place is within 16 pixels for a mouse, or 48 for a finger. Presses elsewhere, keys, and quick
presses on a lot that's already in view all count. The button that confirms Start over is in the other
half of the window from the eraser, so a double press can't reach it.

### Fine points of hints

**A mistake comes first** once a single step shows it up, and the hint is then a correction, which
begins "One of your notes can’t be right." Such a step shows that a note takes another symbol's
meaning, breaks a sign, or makes one sign force marks that break another. A mistake that needs a longer
argument waits. Crossing off a symbol's true meaning comes first if each meaning that you've left it
can be disproved in one step. Mending that takes at most a hint for each.

**Meanings can come back.** Whenever the third press would leave a symbol with no meaning, those that
haven't been disproved come back. The explanation ends by saying so, and names each such symbol. That
goes by your notes as they stand, whether you made them before asking or after.

**A hint carries on through the glossary.** When it settles a symbol, it also crosses that meaning off
for every other symbol that still has it, and carries on from any symbol that this settles, unless
that takes the help of a guess. A hint that begins "No two symbols share a meaning" deals with all the
other symbols at once, and carries on likewise. A hint about the ground doesn't carry on.

The first press speaks only of the hint's argument. The explanation gives that, and then each symbol
that's settled, with its meaning and any symbols that lose it, in the order that they follow. The
glossary highlights the crossings that are still to be made, and the third press makes those and no
others. A hint that weighs two signs also sketches the marks that its argument would force.

**A hint stays until it's followed,** even if you make some of its notes by hand. It goes sooner if
any of these happens.

- You take back a note that it rests on. That includes a crossing that it left unsaid because you had
  made it.
- It's a correction, and you rub out the mistake before making any of its crossings.
- A symbol loses its last meaning. But once you've made one of the hint's crossings, it only waits
  out of sight until you bring a meaning back.
- You solve the lot or reload the page, or another tab changes the lot.

**A trial puts a hint aside,** and so does choosing a supposition. Afterwards the hint returns at the
same stage, free, if it still applies.

## Known limits

- A hint that's showing hides any objection and "Nearly there", so Suppose can go off with nothing to
  say why.
- Leaving a dig drops its Undo and its hint, so a Start over can't be taken back after that. Asking
  for a hint on the same lot in another tab clears Undo too.
- Mending a mistake in the natural order can cost a second consultation. Bringing the true meaning
  back ends the correction, and the next hint charges for "No two symbols share a meaning".
- A right guess can cost one in the same way, since a hint doesn't carry on from it.
- Hints mark bare bays, and charge for it, even for a player who has been leaving them unmarked.
- "Rule it out" takes your ink on trust, so wrong ink can rule out something true, even when that ink
  draws no objection.
- At 390 by 800, site 1's first explanation runs below the bottom of the window.
- On a phone held sideways, the lot can be taller than the window.
- A damaged list of exhibits empties the museum without a word, though its text stays in storage.

## What's proved, and what's only tested

The proofs are about site/src/rules and saving.stet, apart from the one on Start over. A proof says
that an answer is right if one comes, and only finding a hint is also proved to finish.

**Everything on the page is only tested.** That means which values it gives the rules, all that it
says and draws, the pointer, touch and keys, Undo, the browser's storage, two tabs, and what the museum
lists.

### Puzzles

These are proved, in answer.stet and puzzle.stet.

- Each meaning counts what the table says, for any bay and any cones. `Answer.fits` accepts just the
  answers that keep the rules, and the other proofs rest on it.
- A symbol means the same thing everywhere, since an answer has room for only one meaning for each.
- Any answer that fits a puzzle's signs has the same cones and meanings as the puzzle's own, and notes
  count as solving it just when they give those.

That no two symbols share a meaning, and that every sign's number is right, is checked each time a
puzzle is made, and it's proved that no `Puzzle` escapes that check. The page panics if a site's signs
don't settle it, and the generator throws away any lot that it can't solve.

These are only tested.

- The twelve sites can be solved, and the generator finds a puzzle. Every survey has been generated
  once, outside a browser, and the tests try a sample.
- Only the lots named above need two signs at once.
- A survey's address gives the same lot as ever. story/dig.tests pins a hundred at each depth, and a
  page test opens one. A change to the reasoner can alter them, as well as one to the generator.

### Hints

These are proved for any puzzle and any notes, in hint.stet and its parts, inquiry.stet and
settling.stet. The code that finds a hint is never given the answer.

- **A hint never relies on what you couldn't yet prove.** It accepts only notes of yours that can be
  argued from a blank lot, reading at most two signs at each step.
- **It's new and true.** It tells you at least one thing that you haven't noted, which follows from
  the notes that it accepts and the signs that it cites, however wrong your other notes are.
- **Hints never run out.** There's one unless the lot is solved or a symbol has no meaning left.
  Finding it always ends, and can't panic unless the stack runs out. proofs/dead_ends.stet has the
  argument.
- **It carries on soundly.** Each symbol that it calls settled has that meaning, with no guess, and no
  other is left with it. It lists just the crossings that it has proved and that you haven't made, and
  a hint about the ground lists none.
- **Its sketch is sound.** The marks follow from the accepted notes, what the hint assumes and the
  first sign, and are enough to break the second. Only a two-sign hint sketches any.
- **It corrects fairly.** A wrong mark comes first once one step disproves it, and so does a symbol
  whose remaining meanings can each be disproved in one. A hint counts as a correction just when it
  goes against one of those, so it never blames notes that are all right, even if you've changed them
  since asking.
- **Following it makes its notes, and no others.** It takes back a mark only to make the opposite one.
  It takes back crossings only if a symbol would have no meaning left, and only those that it hasn't
  proved, so that symbol gets its true meaning back. It warns of just those symbols.
- **It stops applying** once you've followed it, or taken back a note that it rests on. Otherwise,
  once you've made one of its crossings by hand, it applies until all are made.

These are only tested.

- A hint accepts every note that can be argued, and is the easiest that there is.
- Following hints finishes a lot, and mends a symbol in at most one hint for each meaning that it had.
- Hint is off when it should be, and otherwise a hint stays, waits or goes as the rules of play say.
- A hint's words say just what it has proved, including the meanings that a sign rules out on the way,
  each crossing, and the warning. Every site's are read back, from blank and from scribbled notes.
- A hint names every symbol that it settles, in order, and starts from no other. That's compared with
  a slow model, on every glossary of four symbols that could be right.
- A hint is one consultation and one step of Undo, and nothing else crosses off extra.

### Objections and fading

These are proved, in standing.stet and sharing.stet.

- An objection means that the notes can't all be right, though it never sees the answer, and the
  symbols or the sign that it names do conflict with them.
- Signs are weighed together only when every bay is marked and there's no simpler objection, and then
  the first symbol or a smallest group is named.
- A lot with every bay marked draws no objection just when its ground is right and no true meaning is
  crossed off.
- A sign that fades comes out right however the rest is filled in.

It's only tested that a sign objects, or fades, as soon as it should on a lot that's partly marked.
That's compared with trying every way to fill in a 3 by 3 lot.

### Trials

These are proved, in work.stet and argument.stet.

- A trial opens just on an unmarked bay, or on one of a symbol's several meanings. Pencil can then
  change any note but the ink and the supposition.
- Discard leaves exactly the notes that you had before, and Keep inks just what's there.
- If your ink is right, "Rule it out" never inks anything false, whatever you've pencilled. It inks
  the supposition's opposite and nothing else.
- It's allowed, or there's a gap, just when the rules of play say so, and a gap lists just the pencil
  that doesn't follow. Order doesn't matter, and two notes can't count by each resting on the other.

When Suppose works, the choosing, that pencil solves no lot, and that a hint is put aside and returns
are only tested.

### Presses, saves and credit

These are proved, in stroke.stet, saving.stet and app.stet.

- A press or drag changes just the bays on its path that were like its first, and never a sign's bay
  or the glossary.
- A save that's read back gives the same ink, supposition and pencil. No save can put a cone on a sign
  or off the lot.
- Counting a hint adds one to a lot's credit until the lot is in the museum, and nothing after that.
  Putting a lot in the museum removes no exhibit, and changes no credit.
- Start over's clearing runs only after a question has been answered yes, on any screen. That rests on
  Stet's experimental model of a page.

These are only tested.

- A drag takes the right path, and a touch that's taken back changes no save, in any tab.
- The rest of a double press is dropped, after each dialog on a dig and links that open a lot.
- Each hint is counted once, and nothing else on the page changes a credit.
- A lot goes into the museum when it's first solved by a move that stands, and the museum and the dig
  show the same label.
- Start over's question has its words and its focus, and nothing reaches the lot from behind it. Its
  yes is never where the eraser was, at eleven widths from 200 to 1920.

### Layout and contrast

These are only tested.

- The lot and the tools stay still through a trial. Site 12 and a survey fit 390 by 800, with their
  endings and note or with a long explanation.
- With forced colors emulated, light or dark, every symbol and number has its contrast, and each state
  of a bay or a meaning shows.

## The code

| In site/src | What it has |
|-|-|
| rules/ | The puzzle, the reasoner, the generator, hints and trials, with no vars or views |
| rules/hint/ | The parts of hint.stet that find a hint, follow it, and decide whether it lasts |
| rules/proofs/ | The helping lemmas, which are never run |
| story/ | The sites and surveys, and the words of hints, objections and labels |
| session.stet | A dig that's being played, which brings together the files in session/ |
| session/moves.stet | Every move, including a press from its start to its save or its taking back |
| session/memory.stet | Undo, the current hint and the choosing, which aren't saved |
| session/hints.stet, trials.stet | What Hint, Suppose and a trial's endings do |
| session/sheet.stet, exhibiting.stet | A dig's save, and what it tells the museum |
| saving.stet, collection.stet | The form of what's saved, and the museum's collection |
| double_press.stet | The guard that drops the rest of a double press |
| views/, app.stet | What's drawn, and the addresses |

Most tests are in a .tests file beside the code that they check. The page tests in session/ are filed
by subject: moves, touch, hints, corrections, trials and Start over. Page tests share their steps in
playing.tests, and the rules' tests share theirs in rules/helpers.tests.

The folder test/ has high_contrast.mjs, which drives Chromium and compares pictures, since a page test
can't force colors. Its driver is in test/lib.

The page uses Stet's look, icons, dialog, tooltips, shortcuts and extra/undo. The glossary doesn't use
extra/data_table, since it's a few rows of toggle buttons with nothing to sort, filter or select.
Hints aren't toasts, since they have to stay while the player works.
