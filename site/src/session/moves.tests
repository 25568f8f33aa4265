// Drags with a mouse, and what happens in the middle of one.
import test_tabs { css, open_tab }
import ../playing {
  begin_drag, blank_first_site, click_bays, drag, drawn_lot, ink_first_glossary, note, point_at_bay,
  solve_first_site, spoken_notes,
}

with test_tabs

test "a quick drag marks every bay that it crosses, spares cones and signs, and is one step" {
  tab = open_tab("/")
  click_bays(tab, "B2")
  tab.click("Bare")
  drag(tab, "A2 D2 D4")
  point_at_bay(tab, "A4")
  swept = ". . A0 . / x ^ x x / . P3 P4 x / . . . A4"
  expect drawn_lot(tab) == swept
  tab.click("Undo")
  expect drawn_lot(tab) == ". . A0 . / . ^ . . / . P3 P4 . / . . . A4"
  tab.click("Redo")
  expect drawn_lot(tab) == swept
}

test "a drag that begins on a cone rubs out just cones, and a new mark after Undo ends Redo" {
  set_time_limit(120s)
  tab = open_tab("/sites/1")
  click_bays(tab, "A2 B2 D2")
  tab.right_click(css("#bay-C2"))
  drag(tab, "A2 D2")
  expect spoken_notes(tab) == ["C2, bare"]
  tab.click("Undo")
  expect spoken_notes(tab) == ["A2, cone", "B2, cone", "C2, bare", "D2, cone"]
  expect tab.is_enabled("Redo")
  click_bays(tab, "A4")
  expect tab.is_disabled("Redo")
}

test "a drag ends when it leaves the lot" {
  tab = open_tab("/")
  begin_drag(tab, "D1")
  tab.point_at(css("h1"), 5.0, 5.0)
  tab.pointer_up()
  point_at_bay(tab, "A2")
  expect drawn_lot(tab) == ". . A0 ^ / . . . . / . P3 P4 . / . . . A4"
}

test "Undo in the middle of a drag ends the drag" {
  tab = open_tab("/")
  begin_drag(tab, "A1 A2")
  tab.press("ctrl+z")
  point_at_bay(tab, "A4")
  tab.pointer_up()
  expect drawn_lot(tab) == blank_first_site and tab.is_disabled("Undo")
}

test "a hint that's asked for in the middle of a drag counts, and the drag is still one step" {
  set_time_limit(120s)
  nudge = "Try each meaning on the Spear 4 at D4."
  tab = open_tab("/sites/1")
  begin_drag(tab, "A2")
  tab.press("h")
  point_at_bay(tab, "B2")
  tab.pointer_up()
  expect spoken_notes(tab) == ["A2, cone", "B2, cone"] and note(tab) == nudge
  tab.click("Undo")
  expect spoken_notes(tab).is_empty() and tab.is_disabled("Undo") and note(tab) == nudge
  solve_first_site(tab)
  expect tab.texts(css(".credit")) == ["Restored by the visitor, after 1 consultation."]
}

test "a drag that solves the lot stops there" {
  tab = open_tab("/")
  ink_first_glossary(tab)
  click_bays(tab, "B2 D2 D3")
  drag(tab, "A4 B4 C4")
  expect tab.count(css(".label")) == 1
}

test "a drag that solves the lot reaches the museum when it's released, even off the lot" {
  set_time_limit(120s)
  tab = open_tab("/sites/1")
  ink_first_glossary(tab)
  click_bays(tab, "B2 D2 D3")
  begin_drag(tab, "A4 B4")
  expect tab.count(css(".label")) == 1 and tab.count(css(".tally")) == 0
  tab.point_at(css("h1"), 5.0, 5.0)
  expect tab.count(css(".tally")) == 0
  tab.pointer_up()
  expect tab.texts(css(".tally")) == ["1"]
  tab.reload()
  expect tab.texts(css(".credit")) == ["Restored by the visitor, unaided."]
}
