// The lot, seen from above in its trench.
import ../rules/bay { Bay, column_letter }
import ../rules/hint { Hint }
import ../rules/lot { Lot, Sign }
import ../rules/notes { Mark }
import ../session
import ./bay_button { BayButton }
import ./chalk { Chalk }
import ./rope { Rope }

// A press's own click comes within this long of its release.
const click_delay_ms = 500.0

pub view Board(play: session.game) {
  <div class="trench" class.roped={play.is_solved} style.--side={play.lot.side}>
    <div class="ruler letters" aria-hidden="true">
      for column in 0..play.lot.side { <span>{column_letter(column)}</span> }
    </div>
    <div class="ruler numbers" aria-hidden="true">
      for row in 1..=play.lot.side { <span>"{row}"</span> }
    </div>
    <Bays play={play}/>
    if play.is_solved { <Rope/> }
  </div>
}

view Bays(play: session.game) {
  // The Tab key stops at one bay, and the arrow keys move among them.
  var cursor = Bay { column: 0, row: 0 }
  var pointer_id = 0
  var released_at: F64? = none
  var inspected: Sign? = none

  fn press(bay: Bay, pointer: PointerEvent) {
    mark = mark_for(pointer, play.tool) else return
    @pointer_id = pointer.id
    play.moves.begin_press(bay, mark)
  }

  // A key or a screen reader may send a click with no press before it, and some presses end with no
  // click.
  fn click(bay: Bay, pointer: PointerEvent) {
    ends_a_press = @released_at.take() is some(time) and pointer.time_stamp - time < click_delay_ms
    if ends_a_press { return }
    play.moves.begin_press(bay, play.tool)
    play.moves.save_press()
  }

  fn drag(pointer: PointerEvent) {
    if pointer.id != @pointer_id { return }
    if bay_under(pointer, play.lot) is some(bay) {
      play.moves.drag_to(bay)
    } else {
      play.moves.stop_painting()
    }
  }

  fn move_cursor(across: Int, down: Int) {
    if @cursor.shifted(across, down) is some(bay) and play.lot.covers(bay) {
      Window.focus("bay-{bay.name()}")
    }
  }

  <div
    class="lot"
    role="group"
    aria-label="The lot"
    on.pointermove={drag(event)}
    on.pointerup={play.moves.save_press()}
    on.pointercancel={play.moves.take_back_press()}
    on.contextmenu={event.prevent_default()}
    on.keydown.left.prevent={move_cursor(-1, 0)}
    on.keydown.right.prevent={move_cursor(1, 0)}
    on.keydown.up.prevent={move_cursor(0, -1)}
    on.keydown.down.prevent={move_cursor(0, 1)}
  >
    for bay in play.lot.bays() key bay.name() {
      // The empty handler makes the bay hold on to the pointer, so a release outside is still
      // heard.
      <BayButton
        play={play}
        bay={bay}
        tabindex={if bay == @cursor { 0 } else { -1 }}
        on.focus={
          @cursor = bay
          @inspected = play.lot.sign_at(bay)
        }
        on.blur={@inspected = none}
        on.pointerenter={@inspected = play.lot.sign_at(bay)}
        on.pointerleave={if not event.touch { @inspected = none }}
        on.pointerdown={press(bay, event)}
        on.pointermove={}
        on.pointerup={@released_at = event.time_stamp}
        on.keydown.enter={@released_at = none}
        on.keydown.space={@released_at = none}
        on.click={click(bay, event)}
      />
    }
    if @inspected is some(sign) {
      <Chalk lot={play.lot} sign={sign} meanings={play.notes.meanings_left(sign.symbol)}/>
    } else if play.explained_hint is some(hint) {
      <HintChalk lot={play.lot} hint={hint}/>
    }
  </div>
}

fn mark_for(pointer: PointerEvent, tool: Mark) -> Mark? {
  // The wheel and the side buttons belong to the browser.
  if pointer.button != 0 and pointer.button != 2 { return none }
  is_other_tool = pointer.button == 2 or pointer.shift or pointer.ctrl
  if (tool == :cone) != is_other_tool { Mark.cone } else { Mark.bare }
}

fn bay_under(pointer: PointerEvent, lot: Lot) -> Bay? {
  column = try (pointer.x / pointer.width * F64(lot.side)).floor().to_int()
  row = try (pointer.y / pointer.height * F64(lot.side)).floor().to_int()
  lot.bays().first_where(bay => bay.column == column and bay.row == row)
}

// A hint that's about one sign under one meaning chalks that out.
view HintChalk(lot: Lot, hint: Hint) {
  if hint.reason is :sign(sign) and hint.sketch().settled(sign.symbol) is some(meaning) {
    <Chalk lot={lot} sign={sign} meanings={[meaning]}/>
  }
}
