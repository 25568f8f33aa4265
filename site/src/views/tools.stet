// The row of buttons under the lot.
import icons { Icon }
import ../session
import ./art { ChalkCross, Cone }

pub view Tools(play: session.game) {
  <div class="tools">
    if not play.is_solved {
      <div class="marks" role="group" aria-label="What a press marks">
        <button aria-pressed={play.tool == :cone} on.click={play.choose_tool(:cone)}>
          <svg viewBox="10 8 80 84" aria-hidden="true"><Cone/></svg>
          "Cone"
        </button>
        <button aria-pressed={play.tool == :bare} on.click={play.choose_tool(:bare)}>
          <svg viewBox="28 28 44 44" aria-hidden="true"><ChalkCross/></svg>
          "Bare"
        </button>
      </div>
    }
    <button
      class="ghost icon"
      aria-label="Undo"
      data-tip="Undo"
      disabled={not play.can_undo}
      on.click={play.undo()}
    >
      <Icon name={icons.undo_2}/>
    </button>
    <button
      class="ghost icon"
      aria-label="Redo"
      data-tip="Redo"
      disabled={not play.can_redo}
      on.click={play.redo()}
    >
      <Icon name={icons.redo_2}/>
    </button>
    <button
      class="ghost icon"
      aria-label="Start over"
      data-tip="Start over"
      disabled={play.is_blank}
      on.click={play.start_over()}
    >
      <Icon name={icons.eraser}/>
    </button>
    // This stays on a solved lot, or Start over would slide under the finger that was pressing it.
    <HintButton play={play}/>
  </div>
}

view HintButton(play: session.game) {
  <button class="hint" disabled={not play.can_hint} on.click={play.advance_hint()}>
    <Icon name={icons.lightbulb}/>
    if play.hint is none {
      "Hint"
    } else if play.explained_hint is none {
      "Explain"
    } else {
      "Mark it"
    }
  </button>
}
