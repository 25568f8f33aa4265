import test_tabs { BoundingBox, BrowserTab, css, open_tab, wait }
import ../playing {
  bays_with, begin_drag, click_bays, confirm_button, note, open_phone, open_screen, press_hint,
  solve_by_hints, start_over, suppose_bay, supposition,
}

with test_tabs

fn marks(tab: BrowserTab) -> Int { tab.count(css(".bay .cone, .bay .chalk-cross")) }

// A test can't aim at what's behind a dialog, so this measures from the dialog's corner.
fn point_behind(tab: BrowserTab, box: BoundingBox) {
  frame = tab.bounding_box(css("dialog"))
  tab.point_at(css("dialog"), box.x - frame.x + 20.0, box.y - frame.y + 20.0)
}

test "keeping the notes leaves them, the hint and Redo alone, whatever was pressed meanwhile" {
  set_time_limit(120s)
  tab = open_tab("/sites/1")
  click_bays(tab, "B2 D2")
  tab.click("Undo")
  tab.click("Hint")
  tab.click("Start over")
  expect tab.texts(css("dialog button")) == ["Keep my notes", "Start over"]
  expect tab.is_focused("Keep my notes")
  tab.press("h")
  tab.press("ctrl+z")
  if each(true, false) { tab.press("escape") } else { tab.click("Keep my notes") }

  expect tab.count(css("dialog")) == 0 and tab.is_visible("Explain")
  expect tab.is_visible("B2, cone") and marks(tab) == 1
  tab.press("ctrl+shift+z")
  expect bays_with(tab, "is-cone") == "B2 D2"
}

test "a solved lot is asked about too, and the question keeps the focus" {
  set_time_limit(120s)
  tab = open_tab("/sites/1")
  solve_by_hints(tab)
  tab.click("Start over")
  wait(1s)
  expect tab.is_focused("Keep my notes")
  tab.press("enter")
  expect tab.count(css("dialog")) == 0 and tab.count(css(".label")) == 1
}

test "no press or key reaches the lot from behind the question, wherever the focus has gone" {
  set_time_limit(120s)
  tab = open_tab("/sites/1")
  click_bays(tab, "B2")
  before = tab.screen()
  bay = tab.bounding_box(css("#bay-A1"))
  tab.click("Start over")
  point_behind(tab, bay)
  tab.pointer_down()
  tab.pointer_up()
  for _ in 0..4 {
    for key in "h b ctrl+z tab".words() { tab.press(key) }
  }

  tab.click("Keep my notes")
  expect tab.screen() == before
}

test "a drag doesn't go on behind the question" {
  set_time_limit(120s)
  tab = open_tab("/sites/1")
  bay = tab.bounding_box(css("#bay-A4"))
  begin_drag(tab, "A1")
  tab.press_in("Start over", "enter")
  point_behind(tab, bay)
  tab.pointer_up()
  tab.press("escape")
  expect bays_with(tab, "is-cone") == "A1"
}

test "a double tap on the eraser clears nothing, and a confirmed one can be undone at once" {
  set_time_limit(120s)
  tab = open_phone("/sites/1")
  tab.tap(css("#bay-B2"))
  eraser = tab.bounding_box("Start over")
  tab.tap("Start over")
  frame = tab.bounding_box(css("dialog"))
  tab.finger_down(css("dialog"), eraser.x - frame.x + 16.0, eraser.y - frame.y + 16.0)
  tab.finger_up()
  expect bays_with(tab, "is-cone") == "B2"

  tab.press("escape")
  start_over(tab)
  expect marks(tab) == 0
  tab.press("ctrl+z")
  expect bays_with(tab, "is-cone") == "B2"
}

// The page can be scrolled, so the two mustn't even be one above the other.
test "at any width, the button that confirms is to one side of the eraser" {
  set_time_limit(120s)
  tab = open_screen("/sites/1", has_touch: each(false, true))
  click_bays(tab, "B2")
  height = each(400, 1200)
  for width in [200, 240, 280, 340, 390, 520, 768, 975, 976, 1280, 1920] {
    tab.resize(width, height)
    eraser = tab.bounding_box("Start over")
    tab.click("Start over")
    wait(1s)
    yes = tab.bounding_box(confirm_button())
    expect yes.x >= eraser.x + eraser.width or eraser.x >= yes.x + yes.width
    expect 0.0 <= yes.x <= F64(width) - yes.width
    tab.press("escape")
  }
}

test "leaving the dig drops the question, and clears nothing" {
  tab = open_tab("/sites/2")
  tab.click(css("nav a"))
  tab.click(css("cite", text: "The Lesser Forecourt"))
  press_hint(tab, 3)
  tab.click("Start over")
  tab.back()
  tab.forward()
  expect tab.count(css("dialog")) == 0 and tab.texts(css(".settled")) == ["in line", "adjacent"]
}

fn expect_in_view(tab: BrowserTab) {
  for box in tab.bounding_boxes(css(".trench, .tools button, .notebook")) {
    expect 0.0 <= box.x <= 390.0 - box.width and 0.0 <= box.y <= 800.0 - box.height
  }
}

test "on a phone, the largest lot, the tools, the endings and a long note are in view together" {
  set_time_limit(120s)
  tab = open_phone("/sites/12")
  suppose_bay(tab, "A1")
  click_bays(tab, "A2 B2 C2 D2")
  expect note(tab).contains("has a gap") and tab.count(css(".endings button")) == 3
  expect_in_view(tab)

  // The longest objection, which names four symbols, takes two more lines.
  words = tab.bounding_box(css(".notebook section > div"))
  expect words.y + words.height + 48.0 <= 800.0
}

test "so they are on a survey, whose introduction is further down" {
  set_time_limit(120s)
  tab = open_phone("/surveys/bedrock/7")
  top = tab.bounding_box(css(".masthead"))
  suppose_bay(tab, "A1")
  click_bays(tab, "B4 A3")
  expect note(tab).contains("has a gap") and tab.count(css(".endings button")) == 3
  expect tab.bounding_box(css(".masthead")) == top
  expect_in_view(tab)
  expect tab.is_visible(css(".brief")) and tab.has_text(css(".brief"), "Nine thousand years")
}

// Bedrock 45 has the longest explanation in the first 120 surveys at that depth.
test "on a phone, an explanation that carries on is in view with the lot and the tools" {
  set_time_limit(120s)
  (address, earlier) = each(("/sites/12", 6), ("/surveys/bedrock/45", 5))
  tab = open_phone(address)
  tab.focus(css("#bay-A1"))
  press_hint(tab, earlier * 3 + 2)
  expect note(tab).contains("can’t. Then the ")
  expect_in_view(tab)
}

test "with touch, Hint shares a row, and no tool overlaps another or spills its words" {
  set_time_limit(120s)
  tab = open_phone("/sites/1")
  suppose_bay(tab, "B1")
  for width in [320, 340, 360, 384, 390, 430, 600, 976, 1280] {
    tab.resize(width, 800)
    expect tab.bounding_box("Hint").y == tab.bounding_box("Cone").y
    boxes = tab.bounding_boxes(css(".tools button"))
    for i, box in boxes {
      expect box.x + box.width <= F64(width) and not boxes[..i].any(other => other.overlaps(box))
    }

    for name in ["Suppose", "Discard", "Keep", "Rule it out"] {
      expect not tab.overflows_horizontally(name)
    }
  }
}

test "neither the lot nor a tool moves as a trial begins and ends, wherever it's scrolled to" {
  set_time_limit(120s)
  tab = open_tab("/sites/12")
  (width, scroll) = each((390, 0.0), (390, 200.0), (390, 2000.0), (1280, 0.0))
  tab.resize(width, 800)
  tab.scroll_by(css("html"), 0.0, scroll)
  wait(1s)
  fixtures = css(".lot, .marks, .history, .aids")
  places = tab.bounding_boxes(fixtures)
  for ending in ["Discard", "Rule it out", "Keep"] {
    tab.click("Suppose")
    expect tab.bounding_boxes(fixtures) == places

    // A test's own click would scroll the glossary into view.
    tab.fire_event("Cross off distance for the Serpent", "click")
    expect tab.bounding_boxes(fixtures) == places
    tab.click(ending)
    expect tab.bounding_boxes(fixtures) == places
    for _ in 0..2 { tab.press("ctrl+z") }
  }
}

test "the shortcuts work when the button that had the focus has been turned off" {
  set_time_limit(120s)
  tab = open_tab("/sites/1")
  suppose_bay(tab, "B1")
  tab.click("Discard")
  tab.focus("Suppose")
  tab.press("ctrl+z")
  expect tab.is_disabled("Suppose")
  tab.press("ctrl+shift+z")
  expect supposition(tab) == ""
}
