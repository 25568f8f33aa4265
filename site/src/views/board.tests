import test_tabs { css, open_tab, wait }
import ../playing { bays_with, begin_drag, click_bays, cross_off, drawn_lot, spoken_notes }

with test_tabs

test "a click makes the chosen mark, and a right click makes the other" {
  tab = open_tab("/")
  tab.right_click(css("#bay-A1"))
  tab.click("Bare")
  click_bays(tab, "B1")
  tab.right_click(css("#bay-A2"))
  expect drawn_lot(tab) == "x x A0 . / ^ . . . / . P3 P4 . / . . . A4"
}

test "the keyboard moves within the lot, and makes both marks" {
  tab = open_tab("/")
  tab.focus(css("#bay-A1"))
  for key in "left up down enter b right right right right space".words() { tab.press(key) }
  expect drawn_lot(tab) == ". . A0 . / ^ . . x / . P3 P4 . / . . . A4"
}

test "a sign fades once its meaning is settled and its bays are all marked" {
  tab = open_tab("/")
  tab.click("Bare")
  click_bays(tab, "A1 B1 D1 C2 C4")
  expect bays_with(tab, "spent") == ""
  cross_off(tab, "Spear", "adjacent")
  expect bays_with(tab, "spent") == "C1"
  click_bays(tab, "C4")
  expect bays_with(tab, "spent") == ""
}

test "a screen reader's click makes one mark, with or without a press before it" {
  tab = open_tab("/")
  tab.fire_event(css("#bay-A1"), "pointerdown")
  tab.fire_event(css("#bay-A1"), "pointerup")
  tab.fire_event(css("#bay-A1"), "click")
  tab.fire_event(css("#bay-A2"), "click")
  expect tab.is_visible("A1, cone") and tab.is_visible("A2, cone")
}

test "a key marks a bay that was just right-clicked" {
  tab = open_tab("/")
  tab.right_click(css("#bay-A1"))
  tab.press_in(css("#bay-A1"), "enter")
  expect tab.is_visible("A1, cone")
}

// A test's tab has only two buttons to press.
test "a mouse's Back button makes no mark" {
  expect mark_for(PointerEvent { button: 3 }, :cone) is none
}

test "just the left and right buttons mark, whatever else is held" (pointer: PointerEvent) {
  for button in 0..=5 {
    for tool in [Mark.cone, Mark.bare] {
      mark = mark_for(PointerEvent { ..pointer, button }, tool)
      expect (mark is not none) == (button is 0 | 2)
    }
  }
}

test "a screen reader's click isn't lost after a right click" {
  tab = open_tab("/")
  tab.right_click(css("#bay-A1"))
  wait(1s)
  tab.fire_event(css("#bay-A2"), "click")
  expect tab.is_visible("A2, cone")
}

test "however long a press lasts, it makes one mark" {
  tab = open_tab("/")
  begin_drag(tab, "A1")
  wait(each(0s, 5s))
  tab.pointer_up()
  expect tab.is_visible("A1, cone")
}

test "Shift and a click makes the other mark, with either tool" {
  tab = open_tab("/sites/1")
  for name in ["A1", "B2"] {
    tab.key_down("shift")
    click_bays(tab, name)
    tab.key_up("shift")
    tab.press("b")
  }

  expect spoken_notes(tab) == ["A1, bare", "B2, cone"]
}
