// One bay of the lot, with its sign or its mark.
import ../rules/bay { Bay }
import ../rules/lot { Sign }
import ../rules/notes { Mark }
import ../rules/reading { is_broken }
import ../rules/standing { is_spent }
import ../session
import ./art { ChalkCross, Cone, PaintedSign, PencilCone, PencilCross }
import ./medium { medium_of }

pub view BayButton(play: session.game, bay: Bay, ...button) {
  sign = play.lot.sign_at(bay)
  // A solved lot is swept clean of sand and chalk.
  mark = if play.is_solved and play.notes.mark(bay) != :cone {
    Mark.bare
  } else {
    play.notes.mark(bay)
  }
  hint = play.explained_hint
  drawn = if mark == :unknown { hint?.sketch().mark(bay) else mark } else { mark }
  medium = medium_of(if mark == :cone { :cone(bay) } else { :bare(bay) }, play.work, play.verdict)

  <button
    type="button"
    id="bay-{bay.name()}"
    class="plain bay is-{mark.name} in-{medium.name}"
    class.has-sign={sign is not none}
    class.broken={sign is some(painted) and is_broken(play.notes, painted)}
    class.spent={sign is some(painted) and is_spent(play.notes, painted) and not play.is_solved}
    class.cited={play.hint?.cites(bay) else false}
    class.hinted={
      hint?.facts.any(fact => fact.bay() == bay and not play.notes.has(fact)) else false
    }
    class.sketched={drawn != mark}
    style.--column={bay.column}
    style.--row={bay.row}
    aria-label="{bay.name()}, {describe(sign, mark)}{medium.aside}"
    ...
  >
    <svg viewBox="0 0 100 100" aria-hidden="true">
      if sign is some(painted) {
        <PaintedSign sign={painted}/>
      } else if medium != :ink {
        if mark == :cone { <PencilCone/> } else { <PencilCross/> }
      } else if drawn == :cone {
        <Cone/>
      } else if drawn == :bare and not play.is_solved {
        <ChalkCross/>
      }
    </svg>
  </button>
}

fn describe(sign: Sign?, mark: Mark) -> Text {
  if sign is some(painted) { "{painted.symbol.title} {painted.number}" } else { mark.name }
}
