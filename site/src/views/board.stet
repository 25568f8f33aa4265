// The lot, seen from above in its trench.
import ../rules/bay { Bay, column_letter }
import ../rules/lot { Sign }
import ../rules/notes { Mark }
import ../rules/reading { is_broken }
import ../rules/standing { is_spent }
import ../session
import ./art { ChalkCross, Cone, PaintedSign }

pub view Board(play: session.game) {
  <div class="trench" style.--side={play.lot.side}>
    <div class="ruler letters" aria-hidden="true">
      for column in 0..play.lot.side { <span>{column_letter(column)}</span> }
    </div>
    <div class="ruler numbers" aria-hidden="true">
      for row in 1..=play.lot.side { <span>"{row}"</span> }
    </div>
    <div class="lot" role="group" aria-label="The lot">
      for bay in play.lot.bays() key bay.name() {
        sign = play.lot.sign_at(bay)
        <BayButton
          bay={bay}
          sign={sign}
          mark={play.notes.mark(bay)}
          class.broken={sign is some(painted) and is_broken(play.notes, painted)}
          class.spent={
            sign is some(painted) and is_spent(play.notes, painted) and not play.is_solved
          }
          on.click={play.toggle_mark(bay, :cone)}
        />
      }
    </div>
  </div>
}

view BayButton(bay: Bay, sign: Sign?, mark: Mark, ...button) {
  <button
    type="button"
    id="bay-{bay.name()}"
    class="plain bay is-{mark.name}"
    class.has-sign={sign is not none}
    aria-label="{bay.name()}, {describe(sign, mark)}"
    ...
  >
    <svg viewBox="0 0 100 100" aria-hidden="true">
      if sign is some(painted) {
        <PaintedSign sign={painted}/>
      } else if mark == :cone {
        <Cone/>
      } else if mark == :bare {
        <ChalkCross/>
      }
    </svg>
  </button>
}

fn describe(sign: Sign?, mark: Mark) -> Text {
  if sign is some(painted) { "{painted.symbol.title} {painted.number}" } else { mark.name }
}
