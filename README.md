# Signs of the Road Age

A shading puzzle whose clue symbols have lost their meanings. Scholars of the far future have
unearthed a parking lot, and you work out both where the sacred cones stood and what each painted
symbol counts. A solved lot goes into the museum, with a solemn and mistaken label.

There are twelve sites that grow harder, and any number of generated surveys at three depths. A
survey's address always gives the same lot, so it can be sent to a friend.

It's written in Stet, whose pages are experimental. It has been tried only in Chromium.

    stet run --watch    # serves the page, and prints its address
    stet test           # runs the tests
    stet prove          # proves the claims
    stet release        # writes the site to site/dist

A host has to serve the page for every path, such as /sites/3.

## How to play

A sign's number is one of these:

| Meaning | The number is |
|-|-|
| adjacent | the cones in the eight bays around the sign |
| in line | the cones in its whole row and column |
| clusters | the separate groups of cones in those eight bays, where sides join and corners don't |
| distance | the steps across and down to the nearest cone |

Press or drag to mark bays, and right-click for the other mark. Press a word in the glossary to
cross it off. Point at a sign to see where it might be looking. A lot is solved when every cone is
placed and each symbol has only its true meaning left. Bare bays needn't be marked.

The arrow keys and Space work on the lot. C and B choose cones or bare ground, H asks for a hint,
and Ctrl+Z undoes. A hint first says where to look, then why, and then makes the note.

Your notes are kept in the browser. Starting over clears them, but keeps the lot's place in the
museum and its count of hints.

## The rules it keeps

`Answer.fits`, in site/src/rules/answer.stet, defines a right answer. Everything below is proved
against that definition, which is itself only tested, on examples worked by hand.

**A symbol means the same thing everywhere, and no two share a meaning.** An answer has room for
just one meaning for each symbol. That no two share one, and that every sign's number is right, is
checked each time a puzzle is made, and it's proved that no `Puzzle` escapes that check.

**The clues settle both glossary and grid.** Proved: any answer that fits a puzzle's signs has the
same cones and the same meanings as the puzzle's own (puzzle.stet).

**Hints never rely on a meaning that the player couldn't yet prove.** The code that finds a hint is
never given the answer. For any lot and any notes, these are proved (hint.stet and inquiry.stet):

- A hint rests only on notes that the player has made, and that have an argument behind them. That
  argument starts from a blank lot, and each of its steps reads at most two signs. So a guess that
  can't yet be proved is never built on, even if it's right.
- What a hint adds is new, and follows from those notes and the signs that it cites.
- What it adds is true of the answer, however wrong the player's notes are.

It follows that a hint points out a mistake only once the mistake can be proved. The page's red
objections don't look at the answer either, and only say that the notes can't all be right.

It's also proved that painting a stroke never changes a sign's bay.

### Only tested

- That the twelve sites can be solved, and that the generator finds a puzzle. A few thousand surveys
  have been tried, and the tests try a sample.
- That there's always a next hint, and that following hints finishes a lot. None is offered while a
  symbol has had every meaning crossed off.
- The words of hints, objections and labels, making a hint's note, and telling when a lot is solved.
- Everything on the page: what's drawn, the pointer, touch and keys, Undo, saving and two tabs.

## The code

| In site/src | |
|-|-|
| rules/ | The puzzle, the reasoner, the generator and hints. It has no vars or views. |
| story/ | The sites, the surveys, and the words of hints and labels |
| session.stet, collection.stet, saving.stet | The state of a dig and of the museum, and what's saved |
| views/, app.stet | What's drawn, and the addresses |

It uses Stet's look, icons, dialog, tooltips, shortcuts and extra/undo. The glossary doesn't use
extra/data_table, since it's a few rows of toggle buttons with nothing to sort, filter or select.
Hints aren't toasts, since they have to stay while the player works.
