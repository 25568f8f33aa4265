// Start over, and the question that it asks first.
import test_tabs { BoundingBox, BrowserTab, css, open_tab, wait }
import ../playing {
  bays_with, begin_drag, blank_first_site, click_bays, confirm_button, cross_off, drawn_lot,
  open_phone, open_screen, press_hint, solve_by_hints, start_over,
}

with test_tabs

fn marks(tab: BrowserTab) -> Int { tab.count(css(".bay .cone, .bay .chalk-cross")) }

// A test can't aim at what's behind a dialog, so this measures from the dialog's corner.
fn point_behind(tab: BrowserTab, box: BoundingBox) {
  frame = tab.bounding_box(css("dialog"))
  tab.point_at(css("dialog"), box.x - frame.x + 20.0, box.y - frame.y + 20.0)
}

test "starting over clears the ground and the glossary, and can be undone" {
  tab = open_tab("/")
  expect tab.is_disabled("Start over")
  click_bays(tab, "A2")
  cross_off(tab, "Spear", "adjacent")
  start_over(tab)
  expect drawn_lot(tab) == blank_first_site and tab.count(css(".settled")) == 0
  tab.click("Undo")
  expect bays_with(tab, "is-cone") == "A2" and tab.count(css(".settled")) == 1
}

test "Keep my notes leaves the notes, the hint and Redo alone, whatever was pressed meanwhile" {
  set_time_limit(120s)
  tab = open_tab("/sites/1")
  click_bays(tab, "B2 D2")
  tab.click("Undo")
  tab.click("Hint")
  tab.click("Start over")
  expect tab.texts(css("dialog button")) == ["Keep my notes", "Start over"]
  expect tab.is_focused("Keep my notes")
  tab.press("h")
  tab.press("ctrl+z")
  if each(true, false) { tab.press("escape") } else { tab.click("Keep my notes") }

  expect tab.count(css("dialog")) == 0 and tab.is_visible("Explain")
  expect tab.is_visible("B2, cone") and marks(tab) == 1
  tab.press("ctrl+shift+z")
  expect bays_with(tab, "is-cone") == "B2 D2"
}

test "Start over asks even on a solved lot, and its question keeps the focus" {
  set_time_limit(120s)
  tab = open_tab("/sites/1")
  solve_by_hints(tab)
  tab.click("Start over")
  wait(1s)
  expect tab.is_focused("Keep my notes")
  tab.press("enter")
  expect tab.count(css("dialog")) == 0 and tab.count(css(".label")) == 1
}

test "no press or key reaches the lot while Start over is asking, wherever the focus has gone" {
  set_time_limit(120s)
  tab = open_tab("/sites/1")
  click_bays(tab, "B2")
  before = tab.screen()
  bay = tab.bounding_box(css("#bay-A1"))
  tab.click("Start over")
  point_behind(tab, bay)
  tab.pointer_down()
  tab.pointer_up()
  for _ in 0..4 {
    for key in "h b ctrl+z tab".words() { tab.press(key) }
  }

  tab.click("Keep my notes")
  expect tab.screen() == before
}

test "a drag doesn't go on behind Start over's question" {
  set_time_limit(120s)
  tab = open_tab("/sites/1")
  bay = tab.bounding_box(css("#bay-A4"))
  begin_drag(tab, "A1")
  tab.press_in("Start over", "enter")
  point_behind(tab, bay)
  tab.pointer_up()
  tab.press("escape")
  expect bays_with(tab, "is-cone") == "A1"
}

test "a double tap on the eraser clears nothing, and a confirmed one can be undone at once" {
  set_time_limit(120s)
  tab = open_phone("/sites/1")
  tab.tap(css("#bay-B2"))
  eraser = tab.bounding_box("Start over")
  tab.tap("Start over")
  frame = tab.bounding_box(css("dialog"))
  tab.finger_down(css("dialog"), eraser.x - frame.x + 16.0, eraser.y - frame.y + 16.0)
  tab.finger_up()
  expect bays_with(tab, "is-cone") == "B2"

  tab.press("escape")
  start_over(tab)
  expect marks(tab) == 0
  tab.press("ctrl+z")
  expect bays_with(tab, "is-cone") == "B2"
}

// The page can be scrolled, so the two mustn't even be one above the other.
test "at any width, the button that confirms Start over is to one side of the eraser" {
  set_time_limit(120s)
  tab = open_screen("/sites/1", has_touch: each(false, true))
  click_bays(tab, "B2")
  height = each(400, 1200)
  for width in [200, 240, 280, 340, 390, 520, 768, 975, 976, 1280, 1920] {
    tab.resize(width, height)
    eraser = tab.bounding_box("Start over")
    tab.click("Start over")
    wait(1s)
    yes = tab.bounding_box(confirm_button())
    expect yes.x >= eraser.x + eraser.width or eraser.x >= yes.x + yes.width
    expect 0.0 <= yes.x <= F64(width) - yes.width
    tab.press("escape")
  }
}

test "leaving the dig drops Start over's question, and clears nothing" {
  tab = open_tab("/sites/2")
  tab.click(css("nav a"))
  tab.click(css("cite", text: "The Lesser Forecourt"))
  press_hint(tab, 3)
  tab.click("Start over")
  tab.back()
  tab.forward()
  expect tab.count(css("dialog")) == 0 and tab.texts(css(".settled")) == ["in line", "adjacent"]
}
