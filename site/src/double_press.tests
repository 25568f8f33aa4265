import test_tabs { BrowserTab, css, open_blank_tab, open_tab, wait }
import ./playing { click_bays, confirm_button, spoken_notes }

with test_tabs

// A place in the window, and whether it's pressed with a finger.
data Spot { x: F64, y: F64, is_touched: Bool }

fn middle_of(tab: BrowserTab, target: Str, is_touched: Bool) -> Spot {
  box = tab.bounding_box(target)
  Spot { x: box.x + box.width / 2.0, y: box.y + box.height / 2.0, is_touched }
}

// Presses whatever is there just now.
fn press(tab: BrowserTab, spot: Spot, held: Duration = 0s) {
  front = css(if tab.count(css("dialog")) > 0 { "dialog" } else { "html" })
  box = tab.bounding_box(front)
  (x, y) = (spot.x - box.x, spot.y - box.y)
  if spot.is_touched {
    tab.finger_down(front, x, y)
    wait(held)
    tab.finger_up()
  } else {
    tab.point_at(front, x, y)
    tab.pointer_down()
    wait(held)
    tab.pointer_up()
  }
}

fn press_twice(tab: BrowserTab, spot: Spot) {
  press(tab, spot)
  wait(150ms)
  press(tab, spot)
}

fn open_screen(address: Str, width: Int, has_touch: Bool) -> BrowserTab {
  tab = open_blank_tab()
  if has_touch { tab.add_touch_screen() }
  tab.resize(width, 800)
  tab.visit(address)
  tab
}

test "a double click on Keep my notes leaves the notes and Redo, and a later click marks" {
  set_time_limit(120s)
  tab = open_tab("/sites/12")
  click_bays(tab, "A2 B2")
  tab.click("Undo")
  tab.click("Start over")
  wait(1s)
  spot = middle_of(tab, "Keep my notes", is_touched: false)
  press_twice(tab, spot)
  expect spoken_notes(tab) == ["A2, cone"]
  tab.click("Redo")
  expect spoken_notes(tab) == ["A2, cone", "B2, cone"]
  wait(1s)
  press(tab, spot)
  expect spoken_notes(tab) == ["A2, cone", "B2, cone", "F5, cone"]
}

test "a double tap on the Start over that confirms leaves a blank lot, and one step of Undo" {
  set_time_limit(120s)
  tab = open_screen("/sites/12", 390, has_touch: true)
  tab.tap(css("#bay-A2"))
  tab.tap("Start over")
  wait(1s)
  press_twice(tab, middle_of(tab, confirm_button(), is_touched: true))
  expect spoken_notes(tab).is_empty()
  tab.tap("Undo")
  expect spoken_notes(tab) == ["A2, cone"]
}

test "a double click on a site in the museum opens it blank" {
  set_time_limit(120s)
  tab = open_tab("/museum")
  press_twice(tab, middle_of(tab, css("a[href='/sites/2']"), is_touched: false))
  expect tab.address() == "/sites/2" and spoken_notes(tab).is_empty() and tab.is_disabled("Undo")
}
