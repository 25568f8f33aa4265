import test_tabs { css, open_tab, wait }
import ../playing {
  bays_with, begin_drag, begin_touch, click_bays, cross_off, drag, drawn_lot, ink_first_glossary,
  note, open_screen, pinch, point_at_bay, press_hint, solve_first_site, spoken_notes, start_over,
}

with test_tabs

const untouched = ". . A0 . / . . . . / . P3 P4 . / . . . A4"

test "a click makes the chosen mark, and a right click makes the other" {
  tab = open_tab("/")
  tab.right_click(css("#bay-A1"))
  tab.click("Bare")
  click_bays(tab, "B1")
  tab.right_click(css("#bay-A2"))
  expect drawn_lot(tab) == "x x A0 . / ^ . . . / . P3 P4 . / . . . A4"
}

test "a quick drag marks every bay that it crosses, spares cones and signs, and is one step" {
  tab = open_tab("/")
  click_bays(tab, "B2")
  tab.click("Bare")
  drag(tab, "A2 D2 D4")
  point_at_bay(tab, "A4")
  swept = ". . A0 . / x ^ x x / . P3 P4 x / . . . A4"
  expect drawn_lot(tab) == swept
  tab.click("Undo")
  expect drawn_lot(tab) == ". . A0 . / . ^ . . / . P3 P4 . / . . . A4"
  tab.click("Redo")
  expect drawn_lot(tab) == swept
}

test "a drag ends when it leaves the lot" {
  tab = open_tab("/")
  begin_drag(tab, "D1")
  tab.point_at(css("h1"), 5.0, 5.0)
  tab.pointer_up()
  point_at_bay(tab, "A2")
  expect drawn_lot(tab) == ". . A0 ^ / . . . . / . P3 P4 . / . . . A4"
}

test "Undo in the middle of a drag ends the drag" {
  tab = open_tab("/")
  begin_drag(tab, "A1 A2")
  tab.press("ctrl+z")
  point_at_bay(tab, "A4")
  tab.pointer_up()
  expect drawn_lot(tab) == untouched and tab.is_disabled("Undo")
}

test "a finger can tap and drag, and a drag that's interrupted is taken back" {
  tab = open_screen("/sites/1", has_touch: true)
  tab.tap(css("#bay-D1"))
  begin_touch(tab, "A1 A3")
  tab.finger_up()
  begin_touch(tab, "B2 D2")
  tab.cancel_touch()
  tab.tap(css("#bay-C4"))
  expect drawn_lot(tab) == "^ . A0 ^ / ^ . . . / ^ P3 P4 . / . . ^ A4"
}

test "the keyboard moves within the lot, and makes both marks" {
  tab = open_tab("/")
  tab.focus(css("#bay-A1"))
  for key in "left up down enter b right right right right space".words() { tab.press(key) }
  expect drawn_lot(tab) == ". . A0 . / ^ . . x / . P3 P4 . / . . . A4"
}

test "starting over clears the ground and the glossary, and can be undone" {
  tab = open_tab("/")
  expect tab.is_disabled("Start over")
  click_bays(tab, "A2")
  cross_off(tab, "Spear", "adjacent")
  start_over(tab)
  expect drawn_lot(tab) == untouched and tab.count(css(".settled")) == 0
  tab.click("Undo")
  expect bays_with(tab, "is-cone") == "A2" and tab.count(css(".settled")) == 1
}

test "a sign fades once its meaning is settled and its bays are all marked" {
  tab = open_tab("/")
  tab.click("Bare")
  click_bays(tab, "A1 B1 D1 C2 C4")
  expect bays_with(tab, "spent") == ""
  cross_off(tab, "Spear", "adjacent")
  expect bays_with(tab, "spent") == "C1"
  click_bays(tab, "C4")
  expect bays_with(tab, "spent") == ""
}

test "a screen reader's click makes one mark, with or without a press before it" {
  tab = open_tab("/")
  tab.fire_event(css("#bay-A1"), "pointerdown")
  tab.fire_event(css("#bay-A1"), "pointerup")
  tab.fire_event(css("#bay-A1"), "click")
  tab.fire_event(css("#bay-A2"), "click")
  expect tab.is_visible("A1, cone") and tab.is_visible("A2, cone")
}

test "a key marks a bay that was just right-clicked" {
  tab = open_tab("/")
  tab.right_click(css("#bay-A1"))
  tab.press_in(css("#bay-A1"), "enter")
  expect tab.is_visible("A1, cone")
}

test "two fingers don't paint a line between them" {
  tab = open_screen("/sites/1", has_touch: true)
  begin_touch(tab, "A2")
  begin_touch(tab, "D2", finger: 2)
  tab.finger_move(css("#bay-A2"), 20.0, 28.0)
  expect bays_with(tab, "is-cone") == "A2 D2"

  // Any further, and the browser takes it for a pinch.
  tab.finger_move(css("#bay-A2"), 20.0, 50.0)
  expect bays_with(tab, "is-cone") == ""
}

// A test's tab has only two buttons to press.
test "a mouse's Back button makes no mark" {
  expect mark_for(PointerEvent { button: 3 }, :cone) is none
}

test "just the left and right buttons mark, whatever else is held" (pointer: PointerEvent) {
  for button in 0..=5 {
    for tool in [Mark.cone, Mark.bare] {
      mark = mark_for(PointerEvent { ..pointer, button }, tool)
      expect (mark is not none) == (button is 0 | 2)
    }
  }
}

test "pinching to zoom doesn't move a cone" {
  tab = open_screen("/sites/1", has_touch: true)
  tab.tap(css("#bay-B2"))
  pinch(tab, "#bay-B2", "#bay-C2")
  expect bays_with(tab, "is-cone") == "B2"
}

test "wherever a pinch begins, it leaves the notes, the hint, Undo and Redo as they were" {
  set_time_limit(120s)
  tab = open_screen("/sites/1", has_touch: true)
  press_hint(tab, 3 * 3)
  tab.press("ctrl+z")
  press_hint(tab, 1)
  before = tab.screen()
  expect tab.is_enabled("Redo") and tab.is_visible("Explain") and tab.is_visible("A1, bare")

  (first, second) =
    each(("#bay-A1", "#bay-B2"), ("#bay-A2", "#bay-B3"), ("#bay-B3", "#bay-C4"), ("#bay-A2", "h1"))
  pinch(tab, first, second)
  expect tab.screen() == before
  tab.press("ctrl+z")
  expect drawn_lot(tab) == untouched
}

test "a screen reader's click isn't lost after a right click" {
  tab = open_tab("/")
  tab.right_click(css("#bay-A1"))
  wait(1s)
  tab.fire_event(css("#bay-A2"), "click")
  expect tab.is_visible("A2, cone")
}

test "however a press ended, a later click with no press makes its mark" {
  set_time_limit(120s)
  tab = open_screen("/sites/1", has_touch: true)
  begin_touch(tab, each("A1", "A1 A3"))
  if each(false, true) { tab.cancel_touch() } else { tab.finger_up() }
  wait(1s)
  tab.fire_event(css("#bay-D2"), "click")
  expect tab.is_visible("D2, cone")
}

test "however long a press lasts, it makes one mark" {
  tab = open_tab("/")
  begin_drag(tab, "A1")
  wait(each(0s, 5s))
  tab.pointer_up()
  expect tab.is_visible("A1, cone")
}

test "a drag that solves the lot reaches the museum when it's released, even off the lot" {
  set_time_limit(120s)
  tab = open_tab("/sites/1")
  ink_first_glossary(tab)
  click_bays(tab, "B2 D2 D3")
  begin_drag(tab, "A4 B4")
  expect tab.count(css(".label")) == 1 and tab.count(css(".tally")) == 0
  tab.point_at(css("h1"), 5.0, 5.0)
  expect tab.count(css(".tally")) == 0
  tab.pointer_up()
  expect tab.texts(css(".tally")) == ["1"]
  tab.reload()
  expect tab.texts(css(".credit")) == ["Restored by the visitor, unaided."]
}

test "a hint that's asked for in the middle of a drag counts, and the drag is still one step" {
  set_time_limit(120s)
  nudge = "Try each meaning on the Spear 4 at D4."
  tab = open_tab("/sites/1")
  begin_drag(tab, "A2")
  tab.press("h")
  point_at_bay(tab, "B2")
  tab.pointer_up()
  expect spoken_notes(tab) == ["A2, cone", "B2, cone"] and note(tab) == nudge
  tab.click("Undo")
  expect spoken_notes(tab).is_empty() and tab.is_disabled("Undo") and note(tab) == nudge
  solve_first_site(tab)
  expect tab.texts(css(".credit")) == ["Restored by the visitor, after 1 consultation."]
}

test "a drag that begins on a cone rubs out just cones, and a new mark after Undo ends Redo" {
  set_time_limit(120s)
  tab = open_tab("/sites/1")
  click_bays(tab, "A2 B2 D2")
  tab.right_click(css("#bay-C2"))
  drag(tab, "A2 D2")
  expect spoken_notes(tab) == ["C2, bare"]
  tab.click("Undo")
  expect spoken_notes(tab) == ["A2, cone", "B2, cone", "C2, bare", "D2, cone"]
  expect tab.is_enabled("Redo")
  click_bays(tab, "A4")
  expect tab.is_disabled("Redo")
}

test "Shift and a click makes the other mark, with either tool" {
  tab = open_tab("/sites/1")
  for name in ["A1", "B2"] {
    tab.key_down("shift")
    click_bays(tab, name)
    tab.key_up("shift")
    tab.press("b")
  }

  expect spoken_notes(tab) == ["A1, bare", "B2, cone"]
}
