// The buttons under the lot.
import icons { Icon }
import widgets/dialog
import ../session
import ./art { ChalkCross, Cone }

pub view Tools(play: session.game) {
  var is_eraser_on_right = false

  // The button that confirms goes in the other half of the window, so that a second press on the
  // eraser can't land on it, however slow that is and wherever the page has been scrolled to.
  fn ask_to_start_over(press: PointerEvent) {
    middle = press.client_x - press.x + press.width / 2.0
    @is_eraser_on_right = middle > F64(Window.size().0) / 2.0
    play.ask_to_start_over()
  }

  <div class="tools" class.confirms-on-left={@is_eraser_on_right}>
    if not play.is_solved {
      <div class="marks" role="group" aria-label="What a press marks">
        <button aria-pressed={play.tool == :cone} on.click={play.choose_tool(:cone)}>
          <svg viewBox="10 8 80 84" aria-hidden="true"><Cone/></svg>
          "Cone"
        </button>
        <button aria-pressed={play.tool == :bare} on.click={play.choose_tool(:bare)}>
          <svg viewBox="28 28 44 44" aria-hidden="true"><ChalkCross/></svg>
          "Bare"
        </button>
      </div>
    }
    <div class="history">
      <button
        class="ghost icon"
        aria-label="Undo"
        data-tip="Undo"
        disabled={not play.moves.can_undo}
        on.click={play.moves.undo()}
      >
        <Icon name={icons.undo_2}/>
      </button>
      <button
        class="ghost icon"
        aria-label="Redo"
        data-tip="Redo"
        disabled={not play.moves.can_redo}
        on.click={play.moves.redo()}
      >
        <Icon name={icons.redo_2}/>
      </button>
      <button
        class="ghost icon"
        aria-label="Start over"
        data-tip="Start over"
        disabled={play.moves.is_blank}
        on.click={ask_to_start_over(event)}
      >
        <Icon name={icons.eraser}/>
      </button>
    </div>
    // These stay on a solved lot, or Start over would slide under the finger that was pressing one.
    <div class="aids">
      <button
        aria-pressed={play.moves.is_choosing}
        disabled={not play.trials.can_suppose}
        on.click={play.trials.toggle_choosing()}
      >
        <Icon name={icons.pencil}/>
        "Suppose"
      </button>
      <HintButton play={play}/>
    </div>
    if play.moves.is_in_trial { <Endings play={play}/> }
    <dialog.ConfirmDialog/>
  </div>
}

view HintButton(play: session.game) {
  <button class="hint" disabled={not play.hints.are_on} on.click={play.hints.advance()}>
    <Icon name={icons.lightbulb}/>
    if play.hint is none {
      "Hint"
    } else if play.explained_hint is none {
      "Explain"
    } else {
      "Mark it"
    }
  </button>
}

view Endings(play: session.game) {
  <div class="endings" role="group" aria-label="End the trial">
    <button on.click={play.trials.discard()}>"Discard"</button>
    <button on.click={play.trials.keep()}>"Keep"</button>
    <button
      class="rule-out"
      disabled={play.verdict is not :refuted}
      on.click={play.trials.rule_out()}
    >
      "Rule it out"
    </button>
  </div>
}
