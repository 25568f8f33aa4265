# Reviews

## 2027-01-08, at 082c2c0

Two small bugs, both in how hints treat a true meaning that has been crossed off. I found no false
hint, wrong credit, lost save or panic.

### What I tried

- The rules, built as a native program: 419,000 hints on the sites and 7,000 surveys, for players who
  only follow hints, work by hand, guess rightly or make mistakes. Every lot was finished, and every
  hint made just the crossings that its words name.
- The built page in Chromium: 153 of those positions gave the same words and notes, with the right
  highlights, for one consultation and one step of Undo. So the proved rules held there too.
- 3,500 random presses, with trials, Undo, Start over and reloads. After each I checked the count of
  hints, the ink and the exhibit.
- Two tabs, Back and Forward, full storage (the page says that it couldn't save), odd addresses, and
  a survey that repeats a site.
- The longest explanations in bedrock 1 to about 20,000, at 390 by 800 with touch. All that I opened
  fit, though bedrock 1799's sixth has only 2 pixels to spare. Bedrock 4003, the slowest of those to
  generate, opens in about a second.

### Bugs

**1. A mistake that breaks a sign doesn't come first, if it's in the glossary and leaves the symbol
several meanings.**

- Input: on a blank site 6, cross off "in line" and "distance" for the Ladle. The note objects: "With
  these marks, no meaning that you’ve left suits the Ladle 5 at F2." Follow hints.
- Right answer: the first hint deals with that mistake. README.md says that a mistake comes first if
  it breaks a sign, and this one does so with no other note.
- What it did: the first hint replaces the objection with "Try each meaning on the Spear 2 at A6", and
  so does the second. The third crosses off "adjacent" for the Ladle, with no word of a mistake. Only
  the fourth says "One of your notes can’t be right", and all four count as consultations.

**2. A hint can bring back crossed-off meanings without its explanation saying so.**

- Input: on a blank site 1, press Hint twice. Cross off "in line" for the Spear, next to the
  highlighted "adjacent". Press "Mark it".
- Right answer: before that press, the explanation says that the Spear would have no meaning left,
  and that what isn't disproved comes back. README.md says "If that would leave a symbol with no
  meaning, the explanation says so". It does on site 3, at the second hint after "adjacent" and
  "distance" are crossed off for the Owl.
- What it did: the explanation stays as it was, and the press takes back the player's crossing with no
  warning at any stage. If the crossing is made before asking, the first press says that a note is
  wrong, but the explanation is the same. The notes that result are right.

### For the owner to decide

I saw each of these. They look deliberate, or are known, but could hurt a player.

- **A hint that's showing hides objections and "Nearly there".** On site 3, press Hint once, and cross
  off "adjacent" and "distance" for both the Ladle and the Owl. Both now mean "in line". Suppose goes
  off, and nothing says why.
- **Leaving a dig drops its Undo and its hint.** Start over, look at the museum and come back, and the
  notes can't be got back. Asking for a hint on the same lot in another tab clears Undo too, though it
  changes no note.
- **Mending a mistake in the natural order costs a second consultation.** On site 1, cross off "in
  line" for the Spear, and press Hint twice. Bring "in line" back, and the hint goes. Cross off
  "adjacent" as it said, and the next hint charges for "No two symbols share a meaning".
- **So can a right guess.** On topsoil 85, cross off "adjacent" and "in line" for the Ladle, and "in
  line" and "clusters" for the Jewel. The first hint leaves the Jewel one meaning, and the second
  charges for "No two symbols share a meaning, and you know what the Jewel means."
- **Wrong ink lets "Rule it out" ink something false,** even when the ink draws no objection. On site
  1, with the glossary right and cones on A2, A3 and A4, it rules out the true cone on B2.
- **Site 1's note runs below the fold at 390 by 800.** The first explanation that a new player gets
  ends 46 pixels below the window.

## 2027-01-08, at 6f93971

A second look, at what the review above left: double presses, touch, display settings, and the rules
against a separate model. Three small bugs, all in the page. The code hasn't changed since that
review, so its two bugs are still open.

### What I tried

All of it was on the released page, in Chromium. Touch and high contrast were emulated.

- A solver of my own, which reads the signs off the page, on the twelve sites and 75 surveys. Each
  has just one answer, the page accepts it, and the label's figures and meanings are right.
- 3,546 positions in trials on those lots, against my own model of README.md's rules. The objection,
  the gap, the "!" flags and "Rule it out" always agreed, and 312 rulings each inked one true note.
- Double presses, long presses, both mouse buttons at once, keys during a drag, a release outside the
  lot, and eight kinds of pinch.
- The shortcuts after a dialog, a trial or Back, with Caps Lock, and with a Russian layout. Enter held
  down on Hint, and Back while Start over is asking.
- A tab that was frozen, or in the back-forward cache, while another changed its lot. No note was lost.
- Storage that's refused (the game plays on), a script that can't be fetched (the page says so), and a
  museum of 1,000 exhibits (it opens in about two seconds).
- Dark mode, high contrast, and five more sizes of window.

### Bugs

**1. A double press on an answer to Start over goes through to the lot.**

- Input: on site 12 at 1280 by 800, put cones on A2 and B2, and Undo once. Press the eraser, and
  double-click the middle of "Keep my notes".
- Right answer: A2 is the only mark, and Redo brings back B2. README.md says that "Keep my notes"
  leaves the notes, Undo and Redo as they were.
- What it did: it put a cone on F5, with no objection, and Redo was lost. If F5 already has a cone,
  it's rubbed out. A double tap on site 1 at 390 by 800 does the same to A3.
- The other answer does it too. On site 12 at 390 by 800, a double tap on "Start over" leaves a cone
  on F7, and one Undo then gives a blank lot, not the notes. A link in the museum goes through as
  well: at 1280 by 800, a double click on site 2 opens it with a cone on C3.

**2. In a light high-contrast theme, the Spear's signs can hardly be seen.**

- Input: open site 1 with `forced-colors: active` and a light scheme, as Windows' light contrast theme
  gives.
- Right answer: every sign can be read, since the lot can't be solved without them.
- What it did: the asphalt turns white and the paint keeps its color, so the Spears at C1 and D4 and
  their numbers are cream on white, at about 1.1 to 1. The field note says to start with one of them.
  The other symbols are pale, but can be read.
- In a dark contrast theme the signs are clear. But in both, a hint's highlights in the glossary
  vanish, as do the frame on the sign that it cites and the red of a broken sign. Site 3's second hint
  shows none of its three crossings, though README.md says that the glossary highlights them.

**3. A pinch can put an unsolved lot in the museum, and fix its credit.**

- Input: on site 1 at 390 by 800, cross off "adjacent" for the Spear and "in line" for the Ladle, and
  put cones on B2, D2, D3 and A4. Pinch to zoom, with the first finger on B4 and the second on C2.
- Right answer: nothing changes. README.md says that a pinch leaves no mark, and that a credit counts
  the hints up to the first time that the lot was solved.
- What it did: B4 is left unmarked and the dig is unsolved, but the museum says "1 of 12 sites
  restored", and the front page moves on to site 2. Finish site 1 by following two hints, and its
  credit is "Restored by the visitor, unaided." It happens only on a lot that's one press from solved.

### For the owner to decide

- **A player who doesn't mark bare bays is charged to have them marked,** though README.md says that
  they needn't be. On site 9, settle the Jewel on "distance", the Owl on "adjacent" and the Spear on
  "clusters", and put cones on A2, B2, C4, E4, B5 and C5. Only D5 is missing. Six hints mark bare bays
  before the seventh finds it, and the label says "Restored by the Professor, in 7 consultations."
- **On a phone held sideways, the lot is taller than the window.** At 800 by 390, site 12's is 503
  pixels high, so it can never be seen whole.
- **A damaged list of exhibits empties the museum without a word.** I cut the save short by hand, and
  know of no way for play to do it. The museum said "0 of 12 sites restored". The damaged text is kept
  in storage, but nothing on the page says so.
