// The note beside the lot, which says whatever matters most just now.
import ../rules/standing { is_ground_marked }
import ../session
import ../story/explaining { explain, nudge }
import ../story/wording { describe_supposition, objection }
import ./art { Professor }

// In characters. A longer explanation is set tighter, so that it stays in view.
const roomy_length = 240

pub view Notebook(play: session.game, advice: Str) {
  <div class="notebook" role="status">
    if play.work.supposition is some(supposed) {
      <p class="supposition">{describe_supposition(supposed)}</p>
    }
    if play.moves.is_choosing {
      <Note title="Suppose what?">
        "Press an unmarked bay, or one meaning of a symbol that has several left. To cancel, press "
        "Suppose again."
      </Note>
    } else if play.explained_hint is some(hint) {
      words = explain(hint, play.notes)
      <Note
        title="The Professor explains"
        class="consultation"
        class.long={words.char_count() > roomy_length}
      >
        {words}
      </Note>
    } else if play.hint is some(hint) {
      <Note title="The Professor coughs" class="consultation">{nudge(hint, play.notes)}</Note>
    } else if play.moves.trouble is some(trouble) {
      <Note title="Objection" class="objection">{objection(trouble, play.verdict)}</Note>
    } else if play.trials.is_worth_keeping {
      <Note title="Worth keeping">"Keeping this would solve the lot."</Note>
    } else if is_ground_marked(play.lot, play.notes) {
      <Note title="Nearly there">
        "Every bay is marked. Now leave each symbol with just one meaning."
      </Note>
    } else if play.moves.is_in_trial {
      <Note title="In pencil">"Pencil in what follows, and see whether a sign objects."</Note>
    } else {
      <Note title="Field note">{advice}</Note>
    }
  </div>
}

view Note(title: Str, children: view(), ...section) {
  <section ...>
    <Professor/>
    <div>
      <h2 class="eyebrow">{title}</h2>
      <p>children()</p>
    </div>
  </section>
}
