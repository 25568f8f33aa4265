// Hints that find a mistake, and the warning that a meaning will come back.
import test_tabs { open_tab }
import ../playing { click_bays, cross_off, drawn_lot, note, note_title, press_hint, spoken_notes }

with test_tabs

test "a hint corrects a mistake, and the correction can be undone" {
  tab = open_tab("/")
  cross_off(tab, "Spear", "adjacent")
  click_bays(tab, "A1")
  tab.click("Hint")
  expect note(tab).starts_with("One of your notes can’t be right.")
  tab.click("Explain")
  tab.click("Mark it")
  expect drawn_lot(tab).starts_with("x . A0")
  tab.click("Undo")
  expect drawn_lot(tab).starts_with("^ . A0")
}

const ladle_warning = "Your notes leave the Ladle nothing else, so what isn’t disproved comes back."

test "a symbol whose meanings can each be disproved comes first, a hint for each" {
  set_time_limit(120s)
  tab = open_tab("/sites/6")
  for meaning in ["in line", "distance"] { cross_off(tab, "Ladle", meaning) }
  for is_last in [false, true] {
    press_hint(tab, 1)
    expect note(tab).starts_with("One of your notes can’t be right. Try each meaning on the Ladle ")
    press_hint(tab, 1)
    expect note(tab).ends_with(ladle_warning) == is_last
    press_hint(tab, 1)
  }

  expect spoken_notes(tab).filter(spoken => spoken.ends_with("Ladle"))
    == ["adjacent for the Ladle", "clusters for the Ladle", "distance for the Ladle"]
}

test "crossings that are right aren't blamed, though a meaning that's left can be disproved" {
  tab = open_tab("/sites/6")
  for meaning in ["adjacent", "distance"] { cross_off(tab, "Ladle", meaning) }
  press_hint(tab, 1)
  expect note(tab) == "Try each meaning on the Spear 2 at A6."
}

test "a correction is dropped once the mistake is rubbed out" {
  tab = open_tab("/")
  click_bays(tab, "B1")
  tab.click("Hint")
  expect note(tab).starts_with("One of your notes can’t be right.")
  click_bays(tab, "B1")
  expect note(tab).starts_with("Start with the Spear")
}

test "a correction goes if its mistake is rubbed out before any of its crossings is made" {
  tab = open_tab("/sites/1")
  cross_off(tab, "Spear", "in line")
  press_hint(tab, each(1, 2))
  cross_off(tab, "Spear", "in line")
  expect tab.is_enabled("Hint") and note_title(tab) == "Field note"
}

test "a correction of a symbol with only false meanings goes once the true one is brought back" {
  tab = open_tab("/sites/6")
  for meaning in ["in line", "distance"] { cross_off(tab, "Ladle", meaning) }
  press_hint(tab, 1)
  cross_off(tab, "Ladle", "in line")
  expect tab.is_enabled("Hint") and note_title(tab) == "Field note"
}

test "a correction that's begun by hand waits for the true meaning, and then blames nothing" {
  tab = open_tab("/sites/1")
  cross_off(tab, "Spear", "in line")
  press_hint(tab, 1)
  expect note(tab) == "One of your notes can’t be right. Try each meaning on the Spear 4 at D4."
  cross_off(tab, "Spear", "adjacent")
  expect note(tab) == "The Spear must mean something. Bring back a meaning."
  expect tab.is_disabled("Hint")
  cross_off(tab, "Spear", "in line")
  expect note(tab) == "Try each meaning on the Spear 4 at D4."
  press_hint(tab, 2)
  expect spoken_notes(tab) == ["adjacent for the Spear", "in line for the Ladle"]
}

test "a hint says so when a later crossing shows up a mistake, and mends it" {
  tab = open_tab("/sites/3")
  for meaning in ["adjacent", "distance"] { cross_off(tab, "Owl", meaning) }
  press_hint(tab, 4)
  expect note(tab) == "Try each meaning on the Jewel 0 at A3."
  press_hint(tab, 1)
  expect note(tab).ends_with(
    "so the Ladle and the Owl can’t. "
      + "Your notes leave the Owl nothing else, so what isn’t disproved comes back."
  )
  if each(false, true) {
    for meaning in ["adjacent", "distance"] { cross_off(tab, "Owl", meaning) }
    expect note(tab).ends_with("so the Ladle and the Owl can’t.")
  }

  press_hint(tab, 1)
  expect spoken_notes(tab).filter(spoken => spoken.ends_with("Owl")) == ["in line for the Owl"]
}

test "an explanation warns that a meaning will come back, going by the notes as they stand" {
  set_time_limit(120s)
  warned = "Your notes leave the Spear nothing else, so what isn’t disproved comes back."
  tab = open_tab("/sites/1")
  is_crossed_first = each(false, true)
  if is_crossed_first { cross_off(tab, "Spear", "in line") }
  press_hint(tab, 2)
  if not is_crossed_first {
    explanation = note(tab)
    cross_off(tab, "Spear", "in line")
    expect note(tab) == "{explanation} {warned}"
    cross_off(tab, "Spear", "in line")
    expect note(tab) == explanation
    cross_off(tab, "Spear", "in line")
  }

  expect note(tab).ends_with("Then the Ladle means “adjacent”. {warned}")
  tab.click("Mark it")
  expect spoken_notes(tab) == ["adjacent for the Spear", "in line for the Ladle"]
}

test "a warning names both symbols that will get a meaning back, and both do" {
  set_time_limit(120s)
  tab = open_tab("/sites/3")
  press_hint(tab, 3 + 2)
  for symbol in ["Ladle", "Owl"] {
    for meaning in ["adjacent", "distance"] { cross_off(tab, symbol, meaning) }
  }

  expect note(tab).ends_with(
    "Your notes leave the Ladle and the Owl nothing else, so what isn’t disproved comes back."
  )
  tab.click("Mark it")
  expect spoken_notes(tab) == [
    "in line for the Ladle", "in line for the Owl",
    "adjacent for the Jewel", "distance for the Jewel",
  ]
}
