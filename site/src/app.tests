import test_tabs { css, open_tab }
import ./playing { bays_with, click_bays, credit_shown, cross_off, drawn_lot, note, note_title }

with test_tabs

test "the page opens on the first site" {
  tab = open_tab("/")
  expect tab.texts(css("h1")) == ["The Lesser Forecourt"]
  expect drawn_lot(tab) == ". . A0 . / . . . . / . P3 P4 . / . . . A4"
}

test "site 1 is solved by the steps that README.md gives" {
  set_time_limit(120s)
  tab = open_tab("/")
  cross_off(tab, "Spear", "adjacent")
  cross_off(tab, "Ladle", "in line")
  expect tab.texts(css(".settled")) == ["in line", "adjacent"]
  tab.click("Bare")
  click_bays(tab, "A1 B1 D1 C2 C4")
  expect bays_with(tab, "spent") == "C1"
  tab.click("Cone")
  click_bays(tab, "D2 D3 A4 B4")
  expect drawn_lot(tab) == "x x A0 x / . . x ^ / . P3 P4 ^ / ^ ^ x A4"
  expect note_title(tab) == "Field note"
  click_bays(tab, "B2")
  expect tab.texts(css(".label h2")) == ["Shrine of the Keepers of Custom"]
  expect credit_shown(tab) == "Restored by the visitor, unaided."
  tab.click("Next site")
  expect tab.address() == "/sites/2"
}

test "a click sets a cone down, a second takes it away, and a sign takes none" {
  tab = open_tab("/")
  click_bays(tab, "B1 D2 B1 C1")
  expect drawn_lot(tab) == ". . A0 . / . . . ^ / . P3 P4 . / . . . A4"
}

// story/dig.tests pins this lot too, but only a page test runs the JavaScript that players get.
test "a survey's address opens the lot that it always has" {
  tab = open_tab("/surveys/bedrock/99999")
  expect tab.texts(css(".dig header :is(.eyebrow, h1)")) == ["Bedrock survey", "Lot 99999"]
  expect drawn_lot(tab)
    == ". A1 . . C4 . . / . A2 D3 . D2 . . / . . . . . . B1 / B1 . . C2 . . . / "
      + "D3 . . . B1 . . / B1 . A4 . . D3 . / . . . A4 . D5 ."
}

test "an address with no dig says so" {
  tab = open_tab(each("/sites/0", "/sites/13", "/surveys/magma/1", "/nowhere"))
  expect tab.is_visible("No through road")
}

test "the instructions open over the dig, and keys don't reach through them" {
  tab = open_tab("/")
  tab.click("How to play")
  expect tab.is_visible("Instructions to junior scholars")
  tab.press("h")
  tab.click("Back to work")
  expect not tab.is_visible("Instructions to junior scholars") and tab.is_visible("Hint")
  tab.press("h")
  expect tab.is_visible("Explain")
}

test "the advice points to Suppose where it's needed, and the instructions explain it" {
  tab = open_tab(each("/sites/9", "/surveys/bedrock/7"))
  expect note(tab).contains("Press Suppose")
  tab.click("How to play")
  for button in ["Suppose", "Discard", "Keep", "Rule it out"] {
    expect tab.has_text(css(".help"), button)
  }
}

test "the largest lot and the museum fit each layout at its narrowest" {
  set_time_limit(120s)
  tab = open_tab(each("/sites/12", "/museum"))
  width = each(340, 384, 520, 976)
  tab.resize(width, 700)
  expect not tab.overflows_horizontally(css("html"))
  for box in tab.bounding_boxes(css("button")) { expect 0.0 <= box.x <= F64(width) - box.width }
}

test "nothing that's pressed at random breaks the page" {
  set_time_limit(120s)
  open_tab("/sites/5").run_random_steps(80)
}
