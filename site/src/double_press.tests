import test_tabs { BrowserTab, css, open_tab, wait }
import ./playing {
  all_saves, click_bays, confirm_button, open_phone, open_screen, solve_first_site, spoken_notes,
}

with test_tabs

// A place in the window, and whether it's pressed with a finger.
data Spot { x: F64, y: F64, is_touched: Bool }

fn middle_of(tab: BrowserTab, target: Str, is_touched: Bool) -> Spot {
  box = tab.bounding_box(target)
  Spot { x: box.x + box.width / 2.0, y: box.y + box.height / 2.0, is_touched }
}

// Presses whatever is there just now.
fn press(tab: BrowserTab, spot: Spot, held: Duration = 0s) {
  front = css(if tab.count(css("dialog")) > 0 { "dialog" } else { "html" })
  box = tab.bounding_box(front)
  (x, y) = (spot.x - box.x, spot.y - box.y)
  if spot.is_touched {
    tab.finger_down(front, x, y)
    wait(held)
    tab.finger_up()
  } else {
    tab.point_at(front, x, y)
    tab.pointer_down()
    wait(held)
    tab.pointer_up()
  }
}

fn press_twice(tab: BrowserTab, spot: Spot) {
  press(tab, spot)
  wait(150ms)
  press(tab, spot)
}

test "a double click on Keep my notes leaves the notes and Redo, and a later click marks" {
  set_time_limit(120s)
  tab = open_tab("/sites/12")
  click_bays(tab, "A2 B2")
  tab.click("Undo")
  tab.click("Start over")
  wait(1s)
  spot = middle_of(tab, "Keep my notes", is_touched: false)
  press_twice(tab, spot)
  expect spoken_notes(tab) == ["A2, cone"]
  tab.click("Redo")
  expect spoken_notes(tab) == ["A2, cone", "B2, cone"]
  wait(1s)
  press(tab, spot)
  expect spoken_notes(tab) == ["A2, cone", "B2, cone", "F5, cone"]
}

test "a double tap on the Start over that confirms leaves a blank lot, and one step of Undo" {
  set_time_limit(120s)
  tab = open_phone("/sites/12")
  tab.tap(css("#bay-A2"))
  tab.tap("Start over")
  wait(1s)
  press_twice(tab, middle_of(tab, confirm_button(), is_touched: true))
  expect spoken_notes(tab).is_empty()
  tab.tap("Undo")
  expect spoken_notes(tab) == ["A2, cone"]
}

test "a double click on a site in the museum opens it blank" {
  set_time_limit(120s)
  tab = open_tab("/museum")
  press_twice(tab, middle_of(tab, css("a[href='/sites/2']"), is_touched: false))
  expect tab.address() == "/sites/2" and spoken_notes(tab).is_empty() and tab.is_disabled("Undo")
}

type Uncovering =
  | keep_notes
  | start_over
  | back_to_work
  | beside_help(over: Text)
  | museum_site
  | new_survey
  | next_site
  | lost_road

// Gets ready for a press that closes a dialog or opens a lot, and returns where to aim it.
fn lead_up_to(way: Uncovering, tab: BrowserTab, is_touched: Bool) -> Spot {
  aim = match way {
    :keep_notes | :start_over => {
      tab.click("Start over")
      if way == :keep_notes { "Keep my notes" } else { confirm_button() }
    }
    :back_to_work => {
      tab.click("How to play")
      tab.focus("Back to work")
      "Back to work"
    }
    :beside_help(over) => {
      spot = middle_of(tab, over, is_touched)
      tab.click("How to play")
      return spot
    }
    :museum_site | :new_survey => {
      tab.visit("/museum")
      link = if way == :museum_site { css("a[href='/sites/3']") } else { "New topsoil survey" }
      tab.focus(link)
      link
    }
    :next_site => {
      tab.visit("/sites/1")
      solve_first_site(tab)
      wait(1s)
      tab.focus("Next site")
      "Next site"
    }
    :lost_road => {
      tab.visit("/nowhere")
      "Return to the dig."
    }
  }

  wait(1s)
  middle_of(tab, aim, is_touched)
}

test "however a press uncovers a lot, the rest of a double or triple press does nothing" {
  set_time_limit(240s)
  (width, is_touched) = each((976, false), (976, true), (390, true))
  tab = open_screen("/sites/2", is_touched, width)
  var ways: List<Uncovering> = [:keep_notes, :back_to_work]

  // At this width How to play leaves all of these in sight.
  if width == 976 {
    behind = [css("#bay-A2"), "Cross off distance for the Spear", "Undo", "Redo"]
    ways.extend(behind.map(over => Uncovering.beside_help(over)))
  }

  ways.extend([:start_over, :museum_site, :new_survey, :next_site, :lost_road])
  click_bays(tab, "A1 C1")
  tab.click("Undo")
  for way in ways {
    spot = lead_up_to(way, tab, is_touched)
    press(tab, spot)
    expect tab.count(css("dialog")) == 0 and tab.count(css(".lot")) == 1
    uncovered = standing(tab)

    // A finger never lands twice on the same point, and the last press may be a slow one.
    drift = if is_touched { 25.0 } else { 3.0 }
    for (across, held) in [(0.0, 0s), (-drift, 0s), (drift, 800ms)] {
      wait(100ms)
      press(tab, Spot { ..spot, x: spot.x + across }, held)
      expect (way, standing(tab)) == (way, uncovered)
    }
  }
}

// Every note that's saved, and whether Undo and Redo are on.
fn standing(tab: BrowserTab) -> (List<Text?>, Bool, Bool) {
  (all_saves(tab), tab.is_enabled("Undo"), tab.is_enabled("Redo"))
}

test "quick presses all count on a lot that's in view, even just after a dialog has closed" {
  set_time_limit(120s)
  is_touched = each(false, true)
  tab = open_screen("/sites/1", is_touched, width: 390)
  (far, low) = (middle_of(tab, css("#bay-A1"), is_touched), tab.bounding_box(css("#bay-A4")))
  click_bays(tab, "B2")
  press(tab, lead_up_to(:keep_notes, tab, is_touched))
  for _ in 0..3 { press(tab, far) }
  expect spoken_notes(tab) == ["A1, cone", "B2, cone"]

  // These two are as near as a tool and a bay can be.
  cone = tab.bounding_box("Cone")
  press(tab, Spot { x: low.x + 20.0, y: cone.y + 2.0, is_touched })
  press(tab, Spot { x: low.x + 20.0, y: low.y + low.height - 2.0, is_touched })
  expect spoken_notes(tab) == ["A1, cone", "B2, cone", "A4, cone"]
}

test "a key isn't taken for the rest of a double press" {
  set_time_limit(120s)
  tab = open_tab("/sites/1")
  spot = lead_up_to(:beside_help(css("#bay-A2")), tab, is_touched: false)
  press(tab, spot)
  tab.right_click(css("#bay-A2"))
  expect spoken_notes(tab).is_empty()
  tab.press_in(css("#bay-A2"), "enter")
  expect spoken_notes(tab) == ["A2, cone"]
}
