import test_tabs { css, open_tab, wait }
import ../playing {
  click_bays, cross_off, drawn_lot, mark_ground, note, press_hint, solve_by_hints, solve_first_site,
}

with test_tabs

test "solving a lot produces its label" {
  tab = open_tab("/")
  solve_first_site(tab)
  wait(1s)
  expect tab.is_focused(css(".label"))
  expect tab.texts(css(".label h2")) == ["Shrine of the Keepers of Custom"]
  expect tab.has_text(css(".particulars"), "asphalt. 5 cones, with 4 keeping watch")
  expect tab.texts(css(".label li")) == [
    "The Spear counts the cones in line, which came to it in procession.",
    "The Ladle counts the adjacent cones, which were its household.",
  ]
  expect tab.texts(css(".credit")) == ["Restored by the visitor, unaided."]
  tab.click("Next site")
  expect tab.texts(css("h1")) == ["The Curved Approach"] and tab.count(css(".label")) == 0
}

test "the right ground isn't enough without the glossary" {
  tab = open_tab("/")
  mark_ground(tab, "B2 D2 D3 A4 B4", "A1 B1 D1 A2 C2 A3 C4")
  cross_off(tab, "Spear", "adjacent")
  expect note(tab) == "Every bay is marked. Now leave each symbol with just one meaning."
  cross_off(tab, "Ladle", "in line")
  expect tab.count(css(".label")) == 1
}

test "a cone too many holds the label back" {
  tab = open_tab("/")
  click_bays(tab, "A2")
  solve_first_site(tab)
  expect tab.count(css(".label")) == 0
  click_bays(tab, "A2")
  expect tab.count(css(".label")) == 1
}

test "an exhibit is swept clean, and can't be touched, but can be undone" {
  tab = open_tab("/")
  solve_first_site(tab)
  click_bays(tab, "A1 B2")
  expect drawn_lot(tab) == ". . A0 . / . ^ . ^ / . P3 P4 ^ / ^ ^ . A4"
  expect tab.count(css(".is-unknown")) == 0
  tab.click("Undo")
  expect tab.count(css(".label")) == 0 and tab.is_visible("B4, unknown")
}

test "the label counts each hint once, through all of its stages" {
  tab = open_tab("/")
  press_hint(tab, 20)
  expect tab.texts(css(".credit")) == ["Restored by the visitor, after 4 consultations."]
}

test "the right ground with the wrong glossary earns no label" {
  tab = open_tab("/")
  click_bays(tab, "B2 D2 D3 A4 B4")
  cross_off(tab, "Spear", "in line")
  cross_off(tab, "Ladle", "adjacent")
  expect tab.count(css(".label")) == 0 and note(tab).ends_with("suits the Spear 0 at C1.")
}

// Site 9's answer was checked by hand against its plan.
test "a label translates clusters and distances" {
  set_time_limit(120s)
  tab = open_tab("/sites/9")
  solve_by_hints(tab)
  expect drawn_lot(tab) == "B2 A1 B1 D3 D3 / ^ ^ . . . / . . B2 . . / D2 A1 ^ . ^ / B1 ^ ^ ^ A2"
  expect tab.texts(css(".label li")) == [
    "The Spear counts the clusters around it, which were rival sects.",
    "The Owl counts the adjacent cones, which were its household.",
    "The Jewel gives the distance to a cone, which was walked as a penance.",
  ]
}
