import random
import test_tabs { BrowserTab, css, open_blank_tab, open_tab }
import ./playing {
  click_bays, credit_shown, drawn_lot, press_hint, solve_by_hints, solve_first_site, start_over,
}
import ./story/label { credit }

with test_tabs

const first_name = "The Lesser Forecourt"

// The tab is in the museum.
fn credit_read(tab: BrowserTab, name: Str) -> Text {
  tab.click("Read the label for {name}")
  shown = credit_shown(tab)
  tab.press("escape")
  shown
}

// This is what the page saved before exhibits had credits, once site 1 had been solved by five
// hints and then started over.
fn store_old_save(tab: BrowserTab) {
  text = `[{"dig":{"site":1},"lot":{"side":4,"signs":[`
    + `{"bay":{"column":2,"row":0},"symbol":"arrow","number":0},`
    + `{"bay":{"column":1,"row":2},"symbol":"parking","number":3},`
    + `{"bay":{"column":2,"row":2},"symbol":"parking","number":4},`
    + `{"bay":{"column":3,"row":3},"symbol":"arrow","number":4}],"meanings":["adjacent","line"]},`
    + `"cones":[{"column":1,"row":1},{"column":3,"row":1},{"column":3,"row":2},`
    + `{"column":0,"row":3},{"column":1,"row":3}]}]`
  tab.store(:local, "exhibits", text)
  tab.store(:local, "sheet:..A0./..../.P3P4./...A4", `{"facts":[],"hints":5}`)
}

test "a label can be read in the museum after its dig is started over" {
  set_time_limit(120s)
  tab = open_tab("/sites/1")
  solve_first_site(tab)
  start_over(tab)
  click_bays(tab, "A1")
  tab.reload()
  expect tab.count(css(".label")) == 0

  tab.visit("/museum")
  tab.click("Read the label for {first_name}")
  expect tab.texts(css(".label h2")) == ["Shrine of the Keepers of Custom"]
  expect tab.has_text(css(".story"), "Only a Customer, or one who upholds the customs")
  expect tab.texts(css(".label li")) == [
    "The Spear counts the cones in line, which came to it in procession.",
    "The Ladle counts the adjacent cones, which were its household.",
  ]
  expect credit_shown(tab) == "Restored by the visitor, unaided."

  tab.click("Back to the gallery")
  tab.click(css(".restored a"))
  expect drawn_lot(tab) == "^ . A0 . / . . . . / . P3 P4 . / . . . A4"
  expect tab.count(css(".label")) == 0
}

test "a credit counts the hints before an earlier Start over, and none on a replay" {
  set_time_limit(120s)
  earned = "Restored by the visitor, after 1 consultation."
  tab = open_tab("/sites/1")
  tab.click("Hint")
  click_bays(tab, "A1")
  start_over(tab)
  solve_first_site(tab)
  expect credit_shown(tab) == earned

  start_over(tab)
  solve_by_hints(tab)
  expect credit_shown(tab) == earned
  tab.reload()
  expect credit_shown(tab) == earned
  tab.visit("/museum")
  expect credit_read(tab, first_name) == earned
}

test "an exhibit from an older save keeps the count that its lot had" {
  set_time_limit(120s)
  earned = "Restored by the visitor, after 5 consultations."
  tab = open_blank_tab()
  store_old_save(tab)
  if each(true, false) {
    tab.visit("/museum")
    expect credit_read(tab, first_name) == earned
  }

  tab.visit("/sites/1")
  solve_by_hints(tab)
  expect credit_shown(tab) == earned
  tab.visit("/museum")
  expect credit_read(tab, first_name) == earned
}

type Move = follow_hint | finish | undo | redo | start_over | reload

// Returns how many new hints that took.
fn follow_hint(tab: BrowserTab) -> Int {
  if tab.count(css(".label")) > 0 { return 0 }
  press_hint(tab, 3)
  1
}

test "whatever two tabs do, an earned label stays, with the credit of its first solve" {
  set_time_limit(120s)
  var rng = random.new(each(1, 2, 3)), taken = 0
  var earned: Int? = none
  museum = open_blank_tab()
  if each(false, true) {
    store_old_save(museum)
    earned = 5
  }

  museum.visit("/museum")
  tabs = [open_tab("/sites/1"), open_tab("/sites/1")]
  for _ in 0..16 {
    tab = tabs[rng.below(2)]
    match Move.all[rng.below(Move.all.size)] {
      :follow_hint => taken += follow_hint(tab)
      :finish => while tab.count(css(".label")) == 0 { taken += follow_hint(tab) }
      :undo => tab.press("ctrl+z")
      :redo => tab.press("ctrl+shift+z")
      :start_over => if tab.is_enabled("Start over") { start_over(tab) }
      :reload => tab.reload()
    }

    if tab.count(css(".label")) > 0 {
      hints = earned else taken
      earned = hints
      for either in tabs { expect credit_shown(either) == credit(hints) }
    }

    if earned is some(hints) { expect credit_read(museum, first_name) == credit(hints) }
  }

  expect earned is not none
}

test "a site and the survey that repeats it have the credit of whichever was solved first" {
  set_time_limit(120s)
  tab = open_tab("/surveys/topsoil/4035")
  solve_by_hints(tab)
  earned = credit_shown(tab)
  start_over(tab)
  tab.visit("/sites/5")
  solve_by_hints(tab)
  expect credit_shown(tab) == earned
  tab.visit("/museum")
  for name in ["Lot 4035", Dig.site(5).name()] { expect credit_read(tab, name) == earned }
}

test "a credit outlasts the damage of its lot's sheet" {
  tab = open_tab("/sites/1")
  solve_by_hints(tab)
  tab.store(:local, "sheet:..A0./..../.P3P4./...A4", "rubble")
  tab.visit("/museum")
  expect credit_read(tab, first_name) == "Restored by the visitor, after 4 consultations."
}
