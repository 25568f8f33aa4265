# Reviews

## 2027-01-08, at 082c2c0

Two small bugs, both in how hints treat a true meaning that has been crossed off. I found no false
hint, wrong credit, lost save or panic.

### What I tried

- The rules, built as a native program: 419,000 hints on the sites and 7,000 surveys, for players who
  only follow hints, work by hand, guess rightly or make mistakes. Every lot was finished, and every
  hint made just the crossings that its words name.
- The built page in Chromium: 153 of those positions gave the same words and notes, with the right
  highlights, for one consultation and one step of Undo. So the proved rules held there too.
- 3,500 random presses, with trials, Undo, Start over and reloads. After each I checked the count of
  hints, the ink and the exhibit.
- Two tabs, Back and Forward, full storage (the page says that it couldn't save), odd addresses, and
  a survey that repeats a site.
- The longest explanations in bedrock 1 to about 20,000, at 390 by 800 with touch. All that I opened
  fit, though bedrock 1799's sixth has only 2 pixels to spare. Bedrock 4003, the slowest of those to
  generate, opens in about a second.

### Bugs

**1. A mistake that breaks a sign doesn't come first, if it's in the glossary and leaves the symbol
several meanings.**

- Input: on a blank site 6, cross off "in line" and "distance" for the Ladle. The note objects: "With
  these marks, no meaning that you’ve left suits the Ladle 5 at F2." Follow hints.
- Right answer: the first hint deals with that mistake. README.md says that a mistake comes first if
  it breaks a sign, and this one does so with no other note.
- What it did: the first hint replaces the objection with "Try each meaning on the Spear 2 at A6", and
  so does the second. The third crosses off "adjacent" for the Ladle, with no word of a mistake. Only
  the fourth says "One of your notes can’t be right", and all four count as consultations.

**2. A hint can bring back crossed-off meanings without its explanation saying so.**

- Input: on a blank site 1, press Hint twice. Cross off "in line" for the Spear, next to the
  highlighted "adjacent". Press "Mark it".
- Right answer: before that press, the explanation says that the Spear would have no meaning left,
  and that what isn't disproved comes back. README.md says "If that would leave a symbol with no
  meaning, the explanation says so". It does on site 3, at the second hint after "adjacent" and
  "distance" are crossed off for the Owl.
- What it did: the explanation stays as it was, and the press takes back the player's crossing with no
  warning at any stage. If the crossing is made before asking, the first press says that a note is
  wrong, but the explanation is the same. The notes that result are right.

### For the owner to decide

I saw each of these. They look deliberate, or are known, but could hurt a player.

- **A hint that's showing hides objections and "Nearly there".** On site 3, press Hint once, and cross
  off "adjacent" and "distance" for both the Ladle and the Owl. Both now mean "in line". Suppose goes
  off, and nothing says why.
- **Leaving a dig drops its Undo and its hint.** Start over, look at the museum and come back, and the
  notes can't be got back. Asking for a hint on the same lot in another tab clears Undo too, though it
  changes no note.
- **Mending a mistake in the natural order costs a second consultation.** On site 1, cross off "in
  line" for the Spear, and press Hint twice. Bring "in line" back, and the hint goes. Cross off
  "adjacent" as it said, and the next hint charges for "No two symbols share a meaning".
- **So can a right guess.** On topsoil 85, cross off "adjacent" and "in line" for the Ladle, and "in
  line" and "clusters" for the Jewel. The first hint leaves the Jewel one meaning, and the second
  charges for "No two symbols share a meaning, and you know what the Jewel means."
- **Wrong ink lets "Rule it out" ink something false,** even when the ink draws no objection. On site
  1, with the glossary right and cones on A2, A3 and A4, it rules out the true cone on B2.
- **Site 1's note runs below the fold at 390 by 800.** The first explanation that a new player gets
  ends 46 pixels below the window.
