// Where the tools are, on a phone and as the lot changes.
import test_tabs { BrowserTab, css, open_tab, wait }
import ../playing {
  click_bays, note, open_phone, press_hint, solve_first_site, suppose_bay, supposition,
}

with test_tabs

fn expect_in_view(tab: BrowserTab) {
  for box in tab.bounding_boxes(css(".trench, .tools button, .notebook")) {
    expect 0.0 <= box.x <= 390.0 - box.width and 0.0 <= box.y <= 800.0 - box.height
  }
}

test "on a phone, the largest lot, the tools, the endings and a long note are in view together" {
  set_time_limit(120s)
  tab = open_phone("/sites/12")
  suppose_bay(tab, "A1")
  click_bays(tab, "A2 B2 C2 D2")
  expect note(tab).contains("has a gap") and tab.count(css(".endings button")) == 3
  expect_in_view(tab)

  // The longest objection, which names four symbols, takes two more lines.
  words = tab.bounding_box(css(".notebook section > div"))
  expect words.y + words.height + 48.0 <= 800.0
}

test "on a phone, a survey puts its introduction lower down, to keep a trial in view" {
  set_time_limit(120s)
  tab = open_phone("/surveys/bedrock/7")
  top = tab.bounding_box(css(".masthead"))
  suppose_bay(tab, "A1")
  click_bays(tab, "B4 A3")
  expect note(tab).contains("has a gap") and tab.count(css(".endings button")) == 3
  expect tab.bounding_box(css(".masthead")) == top
  expect_in_view(tab)
  expect tab.is_visible(css(".brief")) and tab.has_text(css(".brief"), "Nine thousand years")
}

// Bedrock 45 has the longest explanation in the first 120 surveys at that depth.
test "on a phone, an explanation that carries on is in view with the lot and the tools" {
  set_time_limit(120s)
  (address, earlier) = each(("/sites/12", 6), ("/surveys/bedrock/45", 5))
  tab = open_phone(address)
  tab.focus(css("#bay-A1"))
  press_hint(tab, earlier * 3 + 2)
  expect note(tab).contains("can’t. Then the ")
  expect_in_view(tab)
}

test "with touch, Hint shares a row, and no tool overlaps another or spills its words" {
  set_time_limit(120s)
  tab = open_phone("/sites/1")
  suppose_bay(tab, "B1")
  for width in [320, 340, 360, 384, 390, 430, 600, 976, 1280] {
    tab.resize(width, 800)
    expect tab.bounding_box("Hint").y == tab.bounding_box("Cone").y
    boxes = tab.bounding_boxes(css(".tools button"))
    for i, box in boxes {
      expect box.x + box.width <= F64(width) and not boxes[..i].any(other => other.overlaps(box))
    }

    for name in ["Suppose", "Discard", "Keep", "Rule it out"] {
      expect not tab.overflows_horizontally(name)
    }
  }
}

test "neither the lot nor a tool moves as a trial begins and ends, wherever it's scrolled to" {
  set_time_limit(120s)
  tab = open_tab("/sites/12")
  (width, scroll) = each((390, 0.0), (390, 200.0), (390, 2000.0), (1280, 0.0))
  tab.resize(width, 800)
  tab.scroll_by(css("html"), 0.0, scroll)
  wait(1s)
  fixtures = css(".lot, .marks, .history, .aids")
  places = tab.bounding_boxes(fixtures)
  for ending in ["Discard", "Rule it out", "Keep"] {
    tab.click("Suppose")
    expect tab.bounding_boxes(fixtures) == places

    // A test's own click would scroll the glossary into view.
    tab.fire_event("Cross off distance for the Serpent", "click")
    expect tab.bounding_boxes(fixtures) == places
    tab.click(ending)
    expect tab.bounding_boxes(fixtures) == places
    for _ in 0..2 { tab.press("ctrl+z") }
  }
}

test "the shortcuts work when the button that had the focus has been turned off" {
  set_time_limit(120s)
  tab = open_tab("/sites/1")
  suppose_bay(tab, "B1")
  tab.click("Discard")
  tab.focus("Suppose")
  tab.press("ctrl+z")
  expect tab.is_disabled("Suppose")
  tab.press("ctrl+shift+z")
  expect supposition(tab) == ""
}

test "on a phone, one press too many on the hint button leaves a solved lot alone" {
  tab = open_tab("/")
  tab.resize(390, 800)
  press_hint(tab, 11)
  tab.point_at("Mark it", 70.0, 34.0)
  for _ in 0..2 {
    tab.pointer_down()
    tab.pointer_up()
    wait(550ms)
  }

  expect tab.count(css(".label")) == 1
}

test "no tool takes another's place when a lot is solved" {
  set_time_limit(120s)
  tab = open_tab("/")
  tab.resize(each(340, 390, 520, 976), 1200)
  before = ["Cone", "Bare", "Undo", "Redo", "Start over", "Hint"].map(
    name => (name, tab.bounding_box(name))
  )
  solve_first_site(tab)
  for name in ["Undo", "Redo", "Start over"] {
    box = tab.bounding_box(name)
    for (other, old_box) in before { expect other == name or not box.overlaps(old_box) }
  }
}
