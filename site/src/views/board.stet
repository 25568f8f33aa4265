// The lot, seen from above in its trench.
import ../rules/bay { Bay, column_letter }
import ../rules/lot { Lot, Sign }
import ../rules/notes { Mark }
import ../rules/reading { is_broken }
import ../rules/standing { is_spent }
import ../session
import ./art { ChalkCross, Cone, PaintedSign }
import ./chalk { Chalk }

pub view Board(play: session.game) {
  <div class="trench" style.--side={play.lot.side}>
    <div class="ruler letters" aria-hidden="true">
      for column in 0..play.lot.side { <span>{column_letter(column)}</span> }
    </div>
    <div class="ruler numbers" aria-hidden="true">
      for row in 1..=play.lot.side { <span>"{row}"</span> }
    </div>
    <Bays play={play}/>
  </div>
}

view Bays(play: session.game) {
  // The Tab key stops at one bay, and the arrow keys move among them.
  var cursor = Bay { column: 0, row: 0 }
  var pointer_id = 0
  var inspected: Sign? = none

  fn press(bay: Bay, pointer: PointerEvent) {
    @pointer_id = pointer.id
    is_other_tool = pointer.button == 2 or pointer.shift or pointer.ctrl
    play.begin_stroke(bay, if (play.tool == :cone) != is_other_tool { :cone } else { :bare })
  }

  fn drag(pointer: PointerEvent) {
    if pointer.id != @pointer_id { return }
    if bay_under(pointer, play.lot) is some(bay) {
      play.continue_stroke(bay)
    } else {
      play.end_stroke()
    }
  }

  fn move_cursor(across: Int, down: Int) {
    if @cursor.shifted(across, down) is some(bay) and play.lot.covers(bay) {
      Window.focus("bay-{bay.name()}")
    }
  }

  <div
    class="lot"
    role="group"
    aria-label="The lot"
    on.pointermove={drag(event)}
    on.pointerup={play.end_stroke()}
    on.pointercancel={play.end_stroke()}
    on.contextmenu={event.prevent_default()}
    on.keydown.left.prevent={move_cursor(-1, 0)}
    on.keydown.right.prevent={move_cursor(1, 0)}
    on.keydown.up.prevent={move_cursor(0, -1)}
    on.keydown.down.prevent={move_cursor(0, 1)}
  >
    for bay in play.lot.bays() key bay.name() {
      // The empty handler makes the bay hold on to the pointer, so a release outside is still
      // heard. A click with no count comes from a key or a screen reader, and had no press before
      // it.
      <BayButton
        play={play}
        bay={bay}
        tabindex={if bay == @cursor { 0 } else { -1 }}
        on.focus={
          @cursor = bay
          @inspected = play.lot.sign_at(bay)
        }
        on.blur={@inspected = none}
        on.pointerenter={@inspected = play.lot.sign_at(bay)}
        on.pointerleave={if not event.touch { @inspected = none }}
        on.pointerdown={press(bay, event)}
        on.pointermove={}
        on.click={if event.click_count == 0 { play.toggle_mark(bay, play.tool) }}
      />
    }
    if @inspected is some(sign) {
      <Chalk lot={play.lot} sign={sign} meanings={play.notes.meanings_left(sign.symbol)}/>
    }
  </div>
}

fn bay_under(pointer: PointerEvent, lot: Lot) -> Bay? {
  column = try (pointer.x / pointer.width * F64(lot.side)).floor().to_int()
  row = try (pointer.y / pointer.height * F64(lot.side)).floor().to_int()
  lot.bays().first_where(bay => bay.column == column and bay.row == row)
}

view BayButton(play: session.game, bay: Bay, ...button) {
  sign = play.lot.sign_at(bay)
  mark = play.notes.mark(bay)

  <button
    type="button"
    id="bay-{bay.name()}"
    class="plain bay is-{mark.name}"
    class.has-sign={sign is not none}
    class.broken={sign is some(painted) and is_broken(play.notes, painted)}
    class.spent={sign is some(painted) and is_spent(play.notes, painted) and not play.is_solved}
    aria-label="{bay.name()}, {describe(sign, mark)}"
    ...
  >
    <svg viewBox="0 0 100 100" aria-hidden="true">
      if sign is some(painted) {
        <PaintedSign sign={painted}/>
      } else if mark == :cone {
        <Cone/>
      } else if mark == :bare {
        <ChalkCross/>
      }
    </svg>
  </button>
}

fn describe(sign: Sign?, mark: Mark) -> Text {
  if sign is some(painted) { "{painted.symbol.title} {painted.number}" } else { mark.name }
}
