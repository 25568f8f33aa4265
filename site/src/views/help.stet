// The rules and the controls, in a dialog.
import widgets/dialog
import widgets/shortcuts
import ../rules/lot { Meaning }
import ./commands { commands }
import ./example { Example }

table rule(meaning: Meaning) -> Str {
  :adjacent => "The cones that touch the sign, by a side or a corner."
  :line     => "The cones in its whole row and column. Nothing blocks the view."
  :clusters => "The separate groups in the eight bays around it. Sides join cones, corners don’t."
  :distance => "The steps to the nearest cone, across and down. Signs are walked over."
}

pub view Help(on.close) {
  <dialog.Dialog class="help" aria-label="How to play" on.close={on.close()}>
    <h2 tabindex="-1" autofocus>"Instructions to junior scholars"</h2>
    <p>
      "Find every bay where a cone stood, and what every symbol means. A symbol means the same "
      "thing all over a lot, and no two symbols share a meaning. No cone stood on a sign. There is "
      "one answer, and you never have to guess."
    </p>
    <ul>
      for meaning in Meaning.all {
        <li><Example meaning={meaning}/><span><b>{meaning.title}</b> " {rule(meaning)}"</span></li>
      }
    </ul>
    <p>
      "Press a bay to mark it, press again to rub it out, or drag across several. A right click makes "
      "the other mark. The arrow keys and Space work too. Press a word in the glossary to cross it "
      "off."
    </p>
    <p>
      "To try an idea, press Suppose and then an unmarked bay or a meaning. Escape cancels that. "
      "Your earlier notes are ink, and stay as they are, while new ones go down in pencil. Discard "
      "removes the pencil, and Keep turns it to ink."
    </p>
    <p>
      "Rule it out inks the supposition’s opposite, once notes that follow from it draw an "
      "objection. A note follows if its opposite would break a sign or give two symbols one "
      "meaning, going by your ink, the supposition and the other notes that follow. If your "
      "argument has a gap, the notes that don’t follow are flagged “!”."
    </p>
    <p>
      "The Professor gives hints, but hasn’t seen the answer, and won’t build on any note of yours "
      "that can’t yet be proved. A hint that settles a symbol also crosses its meaning off for the "
      "others, and carries on from there. There are no hints during a trial."
    </p>
    <details><summary>"Shortcuts"</summary><shortcuts.Sheet commands={commands}/></details>
    <button class="primary" on.click={on.close()}>"Back to work"</button>
  </dialog.Dialog>
}
