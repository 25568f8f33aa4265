// Trials, as they're played on the page.
import random
import test_tabs { css, open_tab }
import ../playing {
  bays_with, click_bays, cross_off, drag, drawn_lot, ink_first_glossary, note, note_title,
  open_phone, press_hint, solve_first_site, spoken_notes, start_over, suppose_bay, suppose_meaning,
  supposition,
}

with test_tabs

test "pencil goes around the ink and the supposition, survives a reload, and is discarded" {
  set_time_limit(120s)
  tab = open_tab("/sites/1")
  click_bays(tab, "B2")
  cross_off(tab, "Spear", "adjacent")
  suppose_bay(tab, "D2")
  tab.click("Bare")
  drag(tab, "A2 D2")
  for _ in 0..2 {
    click_bays(tab, "B2 D2")
    cross_off(tab, "Spear", "adjacent")
    expect spoken_notes(tab) == [
      "A2, bare, in pencil",
      "B2, cone",
      "C2, bare, in pencil",
      "D2, cone, in pencil, by supposition",
      "adjacent for the Spear",
    ]
    expect drawn_lot(tab) == ". . A0 . / x ^ x ^ / . P3 P4 . / . . . A4"
    expect tab.count(css(".pencil")) == 3 and supposition(tab) == "Supposing a cone on D2."
    tab.reload()
  }

  tab.click("Discard")
  expect spoken_notes(tab) == ["B2, cone", "adjacent for the Spear"] and supposition(tab) == ""
}

test "pencil solves nothing until it's kept, and Undo reopens the trial" {
  set_time_limit(120s)
  tab = open_tab("/sites/1")
  ink_first_glossary(tab)
  suppose_bay(tab, "B2")
  click_bays(tab, "D2 D3 A4 B4")
  expect tab.count(css(".label, .tally")) == 0 and note(tab) == "Keeping this would solve the lot."
  trial = spoken_notes(tab)
  tab.click("Keep")
  expect tab.texts(css(".credit")) == ["Restored by the visitor, unaided."]
  tab.click("Undo")
  expect spoken_notes(tab) == trial and supposition(tab) == "Supposing a cone on B2."
  expect tab.count(css(".label")) == 0 and tab.texts(css(".tally")) == ["1"]
}

test "choosing takes one unmarked bay, with the mark that it would have got, and nothing else" {
  set_time_limit(120s)
  tab = open_tab("/sites/1")
  click_bays(tab, "B2")
  cross_off(tab, "Spear", "adjacent")
  tab.press("s")
  choosing = tab.screen()
  click_bays(tab, "B2 C1")
  drag(tab, "B2 D2")
  for meaning in ["adjacent", "in line"] { cross_off(tab, "Spear", meaning) }
  expect tab.screen() == choosing and note_title(tab) == "Suppose what?"

  if each(true, false) {
    tab.right_click(css("#bay-A2"))
  } else {
    tab.press("b")
    drag(tab, "A2 A4")
  }

  expect drawn_lot(tab) == ". . A0 . / x ^ . . / . P3 P4 . / . . . A4"
  expect supposition(tab) == "Supposing that A2 is bare." and tab.is_disabled("Suppose")
}

test "Suppose again, Escape, Undo or another tab's note cancels the choosing" {
  set_time_limit(120s)
  (other, tab) = (open_tab("/sites/1"), open_tab("/sites/1"))
  click_bays(tab, "B2")
  tab.click("Suppose")
  expect tab.attribute("Suppose", "aria-pressed") == "true"
  way = each("s", "escape", "ctrl+z", "button", "other tab")
  match way {
    "button" => tab.click("Suppose")
    "other tab" => click_bays(other, "D3")
    else => tab.press(way)
  }

  click_bays(tab, "D2")
  expect tab.is_visible("D2, cone") and supposition(tab) == ""
}

test "Suppose is off while there's an objection, and on a solved lot" {
  set_time_limit(120s)
  tab = open_tab("/sites/1")
  click_bays(tab, "B1")
  tab.press("s")
  expect tab.is_disabled("Suppose") and note_title(tab) == "Objection"
  click_bays(tab, "B1")
  solve_first_site(tab)
  expect tab.is_disabled("Suppose")
}

test "each change is one step, and a press on what's fixed is none" {
  set_time_limit(120s)
  tab = open_tab("/sites/1")
  click_bays(tab, "B2")
  var states = [spoken_notes(tab)].list()
  for step in 0..5 {
    match step {
      0 => suppose_meaning(tab, "Spear", "in line")
      1 => drag(tab, "A2 A4")
      2 => click_bays(tab, "A3")
      3 => cross_off(tab, "Ladle", "in line")
      else => tab.click("Discard")
    }

    states.push(spoken_notes(tab))
    if step == 4 { break }
    drag(tab, "B2 A2")
    tab.click("Cross off in line for the Spear, supposed")
    tab.click("Cross off adjacent for the Spear, in pencil, by supposition")
  }

  expect states.map(state => state.size) == [1, 2, 5, 4, 5, 1]
  for state in reverse states[..5] {
    tab.press("ctrl+z")
    expect spoken_notes(tab) == state
  }

  for state in states[1..] {
    tab.press("ctrl+shift+z")
    expect spoken_notes(tab) == state
  }
}

test "fading, chalk and Nearly there go by ink and pencil together" {
  set_time_limit(120s)
  tab = open_tab("/sites/1")
  click_bays(tab, "B2 D2 D3")
  suppose_meaning(tab, "Spear", "in line")
  click_bays(tab, "A4 B4")
  tab.click("Bare")
  click_bays(tab, "A1 B1 D1 A2 C2 A3 C4")
  expect note_title(tab) == "Nearly there" and bays_with(tab, "spent") == "C1 D4"
  tab.hover(css("#bay-C1"))
  expect tab.count(css(".chalk .across")) == 1 and tab.count(css(".chalk .around")) == 0
}

test "two tabs share a trial, and either can end it" {
  set_time_limit(120s)
  (first, second) = (open_tab("/sites/1"), open_tab("/sites/1"))
  suppose_bay(first, "B2")
  click_bays(second, "D2 B2")
  cross_off(first, "Spear", "adjacent")
  expect supposition(second) == "Supposing a cone on B2."
  expect spoken_notes(second) == [
    "B2, cone, in pencil, by supposition",
    "D2, cone, in pencil",
    "adjacent for the Spear, in pencil",
  ]
  second.click("Keep")
  expect spoken_notes(first) == ["B2, cone", "D2, cone", "adjacent for the Spear"]
}

test "on a phone, a trial leaves the lot still, counts as notes, and is cleared by Start over" {
  set_time_limit(120s)
  tab = open_phone("/surveys/bedrock/7")
  (blank, place) = (drawn_lot(tab), tab.bounding_box(css(".lot")))
  bay = bays_with(tab, "is-unknown")[..2]
  tab.tap("Suppose")
  tab.tap(css("#bay-{bay}"))
  expect tab.bounding_box(css(".lot")) == place

  tab.visit("/museum")
  tab.click("Go back to Lot 7")
  expect supposition(tab) == "Supposing a cone on {bay}."
  start_over(tab)
  expect drawn_lot(tab) == blank and supposition(tab) == "" and not tab.is_visible("Discard")
  tab.click("Undo")
  expect spoken_notes(tab) == ["{bay}, cone, in pencil, by supposition"]
    and tab.is_visible("Discard")
}

test "a trial can be played by keys alone, and the shortcuts work after it" {
  set_time_limit(120s)
  tab = open_tab("/sites/1")
  tab.focus(css("#bay-A1"))
  tab.key_down("s")
  tab.key_repeat("s")
  tab.key_up("s")
  for key in "right enter down left space".words() { tab.press(key) }
  expect spoken_notes(tab) == ["B1, cone, in pencil, by supposition", "A2, cone, in pencil"]
  ending = each("Discard", "Keep", "Rule it out")
  for _ in 0..8 {
    if not tab.is_focused(ending) { tab.press("tab") }
  }

  tab.press("enter")
  expect supposition(tab) == ""
  tab.press("ctrl+z")
  expect supposition(tab) == "Supposing a cone on B1."
}

test "a meaning is ruled out once a note that follows from it draws an objection" {
  set_time_limit(120s)
  tab = open_tab("/sites/9")
  suppose_meaning(tab, "Owl", "distance")
  others = ["adjacent", "in line", "clusters"].map(
    meaning => "{meaning} for the Owl, in pencil, by supposition"
  )
  expect spoken_notes(tab) == others
    and supposition(tab) == "Supposing that the Owl means “distance”."
  expect note_title(tab) == "In pencil" and tab.is_disabled("Rule it out")
  click_bays(tab, "C2")
  expect note(tab)
    == "With these marks, no meaning that you’ve left suits the Owl 2 at C3. "
      + "You’ve shown enough to rule it out."
  tab.click("Rule it out")
  expect spoken_notes(tab) == ["distance for the Owl"]
  tab.click("Undo")
  expect spoken_notes(tab) == ["C2, cone, in pencil"] + others
  tab.click("Redo")
  expect spoken_notes(tab) == ["distance for the Owl"] and supposition(tab) == ""
}

test "the notes that don't follow are picked out until the gap is closed" {
  set_time_limit(120s)
  tab = open_tab("/sites/1")
  ink_first_glossary(tab)
  suppose_bay(tab, "A2")
  click_bays(tab, "B2 A4")
  expect bays_with(tab, "in-gap") == ""
  click_bays(tab, "B4")
  expect note(tab)
    == "With these marks, no meaning that you’ve left suits the Ladle 3 at B3. "
      + "But your argument has a gap: what’s flagged “!” doesn’t follow yet."
  expect bays_with(tab, "in-gap") == "B2 A4 B4"
  tab.click("Bare")
  click_bays(tab, "C2 C4")
  expect bays_with(tab, "in-gap") == "A4" and tab.is_visible("A4, cone, in pencil, doesn’t follow")
  expect tab.is_disabled("Rule it out")
  click_bays(tab, "D1")
  expect tab.is_enabled("Rule it out")
  tab.right_click(css("#bay-A3"))
  expect tab.is_visible("A3, cone, in pencil") and bays_with(tab, "in-gap") == ""
  tab.click("Rule it out")
  expect spoken_notes(tab) == ["A2, bare", "adjacent for the Spear", "in line for the Ladle"]

  // That cost no consultation.
  tab.click("Cone")
  click_bays(tab, "B2 D2 D3 A4 B4")
  expect tab.texts(css(".credit")) == ["Restored by the visitor, unaided."]
}

test "an argument with a gap can be kept, objection and all" {
  set_time_limit(120s)
  tab = open_tab("/sites/9")
  suppose_meaning(tab, "Owl", "adjacent")
  click_bays(tab, "A2 C2 D2")
  objection = "With these marks, no meaning that you’ve left suits the Owl 1 at C1."
  expect note(tab).starts_with(objection) and tab.is_disabled("Rule it out")
  expect bays_with(tab, "in-gap") == "C2 D2" and tab.count(css(".in-gap")) == 2
  tab.click("Keep")
  expect spoken_notes(tab) == [
    "A2, cone", "C2, cone", "D2, cone",
    "in line for the Owl", "clusters for the Owl", "distance for the Owl",
  ]
  expect note(tab) == objection and tab.is_disabled("Suppose")
}

test "crossing off a symbol's last meaning in pencil is a gap, and not an argument" {
  set_time_limit(120s)
  tab = open_tab("/sites/1")
  cross_off(tab, "Spear", "adjacent")
  suppose_bay(tab, "B2")
  cross_off(tab, "Spear", "in line")
  expect tab.name_of(css(".in-gap")) == "Cross off in line for the Spear, in pencil, doesn’t follow"
  expect tab.is_disabled("Rule it out")
}

test "ruling out takes wrong ink on trust, since it never sees the answer" {
  set_time_limit(120s)
  tab = open_tab("/sites/1")
  ink_first_glossary(tab)
  click_bays(tab, "A2 A3 A4")
  suppose_bay(tab, "B2")
  tab.click("Rule it out")
  expect tab.is_visible("B2, bare")
}

test "a hint is put aside for a trial, counts nothing in it, and returns at its stage" {
  set_time_limit(120s)
  tab = open_tab("/sites/1")
  (presses, stage) = each((1, "Explain"), (2, "Mark it"))
  press_hint(tab, presses)
  expect tab.is_visible(stage)
  before = tab.screen()
  tab.click("Suppose")
  tab.press("h")
  expect tab.is_disabled("Hint") and tab.count(css(".consultation, .cited, .hinted")) == 0
  tab.press("escape")
  expect tab.screen() == before

  suppose_bay(tab, "A1")
  press_hint(tab, 3)
  expect tab.is_disabled("Hint") and tab.count(css(".consultation, .cited, .hinted")) == 0
  expect spoken_notes(tab) == ["A1, cone, in pencil, by supposition"]
  tab.click("Discard")
  expect tab.is_enabled(stage) and bays_with(tab, "cited") == "D4"
  solve_first_site(tab)
  expect tab.texts(css(".credit")) == ["Restored by the visitor, after 1 consultation."]
}

test "a hint outlasts pencil that follows it, unless that's kept" {
  set_time_limit(120s)
  tab = open_tab("/sites/1")
  tab.click("Hint")
  suppose_meaning(tab, "Spear", "in line")
  cross_off(tab, "Ladle", "in line")
  cross_off(tab, "Ladle", "adjacent")
  tab.click("Undo")
  tab.click("Keep")
  expect tab.is_enabled("Hint") and note_title(tab) == "Field note"
  tab.click("Undo")
  tab.click("Discard")
  expect tab.is_enabled("Explain") and note(tab) == "Try each meaning on the Spear 4 at D4."
}

test "a hint that rests on a trial's ending doesn't outlast that ending" {
  set_time_limit(120s)
  tab = open_tab("/sites/1")
  suppose_meaning(tab, "Spear", "adjacent")
  tab.click("Rule it out")
  tab.click("Hint")
  tab.click("Undo")
  expect tab.is_disabled("Hint")
  tab.click("Redo")
  expect tab.is_enabled("Explain")
  tab.click("Undo")
  tab.click("Discard")
  expect tab.is_enabled("Hint")
}

test "whatever two tabs press in a trial, the ink stays, and Discard leaves just that" {
  set_time_limit(120s)
  var rng = random.new(each(1, 2))
  tabs = [open_tab("/sites/1"), open_tab("/sites/1")]
  click_bays(tabs[0], "B2")
  tabs[0].right_click(css("#bay-C2"))
  cross_off(tabs[0], "Spear", "adjacent")
  ink = spoken_notes(tabs[0])
  suppose_bay(tabs[1], "A2")
  bays = ["A1", "A2", "B2", "C2", "D2", "A4"]
  for step in 1..=30 {
    tab = tabs[rng.below(2)]
    (from, to) = (bays[rng.below(6)], bays[rng.below(6)])
    match rng.below(5) {
      0 => tab.right_click(css("#bay-{from}"))
      1 => tab.click(css(".entry:nth-of-type({1 + rng.below(2)}) .meaning:first-of-type"))
      2 => tab.press(["b", "c", "h", "s"][rng.below(4)])
      else => drag(tab, "{from} {to}")
    }

    if step % 10 == 0 {
      tab.reload()
      expect spoken_notes(tab).filter(spoken => not spoken.contains("in pencil")) == ink
      expect tab.is_visible("A2, cone, in pencil, by supposition")
    }
  }

  tabs[0].click("Discard")
  for tab in tabs { expect spoken_notes(tab) == ink }
}

test "a trial that leaves a symbol no meaning isn't told to bring one back" {
  set_time_limit(120s)
  (supposed, ending) = each(
    ("A1", "You’ve shown enough to rule it out."),
    ("B2", "But your argument has a gap: what’s flagged “!” doesn’t follow yet."),
  )
  tab = open_tab("/sites/1")
  suppose_bay(tab, supposed)
  for meaning in ["adjacent", "in line"] { cross_off(tab, "Spear", meaning) }
  expect note(tab) == "The Spear must mean something. {ending}"
  tab.click("Keep")
  expect note(tab) == "The Spear must mean something. Bring back a meaning."
}

test "two symbols on one meaning are a gap if one crossing doesn't follow, until they're kept" {
  set_time_limit(120s)
  objection = "The Spear and the Ladle can’t both mean “in line”."
  tab = open_tab("/sites/1")
  suppose_bay(tab, "B2")
  for symbol in ["Spear", "Ladle"] { cross_off(tab, symbol, "adjacent") }
  expect note(tab)
    == "{objection} But your argument has a gap: what’s flagged “!” doesn’t follow yet."
  expect spoken_notes(tab) == [
    "B2, cone, in pencil, by supposition",
    "adjacent for the Spear, in pencil",
    "adjacent for the Ladle, in pencil, doesn’t follow",
  ]
  expect tab.count(css(".in-gap")) == 1 and tab.is_disabled("Rule it out")
  tab.click("Keep")
  expect note(tab) == objection
}

test "neither Rule it out nor Keep crosses off anything extra" {
  tab = open_tab("/sites/1")
  (meaning, ending) = each(("adjacent", "Rule it out"), ("in line", "Keep"))
  suppose_meaning(tab, "Spear", meaning)
  tab.click(ending)
  expect spoken_notes(tab) == ["adjacent for the Spear"]
}

test "a hint's sketch goes during a trial, and comes back with its explanation" {
  set_time_limit(120s)
  tab = open_tab("/sites/9")
  press_hint(tab, 3 * 3 + 2)
  explanation = note(tab)
  expect bays_with(tab, "sketched") == "C2" and bays_with(tab, "bay:has(.cone)") == "C2"
  suppose_bay(tab, "E2")
  expect bays_with(tab, "sketched") == "" and bays_with(tab, "bay:has(.cone)") == "E2"
  tab.click("Discard")
  expect bays_with(tab, "sketched") == "C2" and bays_with(tab, "bay:has(.cone)") == "C2"
  expect note(tab) == explanation and tab.is_enabled("Mark it")
}
