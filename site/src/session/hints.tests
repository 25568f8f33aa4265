// Hints, as they're played on the page. Those that find a mistake are in corrections.tests.
import test_tabs { BrowserTab, css, open_tab }
import ../playing {
  bays_with, click_bays, cross_off, highlighted, note, note_title, press_hint, solve_by_hints,
  spoken_notes,
}

with test_tabs

// Asking for a hint, and what it shows.

test "a hint says where to look, then why, and then makes the note" {
  tab = open_tab("/")
  tab.click("Hint")
  expect note(tab) == "Try each meaning on the Spear 4 at D4."
  expect bays_with(tab, "cited") == "D4" and tab.count(css(".hinted")) == 0
  tab.click("Explain")
  expect note(tab)
    == "There’s room for only 2 cones around the Spear 4 at D4. "
      + "So the Spear doesn’t mean “adjacent”. "
      + "Now the Spear means “in line”, so the Ladle can’t. Then the Ladle means “adjacent”."
  expect highlighted(tab) == ["adjacent for the Spear", "in line for the Ladle"]
  expect tab.count(css(".chalk .around")) == 1 and tab.count(css(".chalk .across")) == 0
  tab.click("Mark it")
  expect tab.texts(css(".settled")) == ["in line", "adjacent"]
  expect note(tab).starts_with("Start with the Spear")
}

test "a hint doesn't lean on a meaning that was only guessed, even rightly" {
  set_time_limit(120s)

  // The Ladle does mean clusters here, but that can't be shown until the ground is nearly done.
  tab = open_tab("/sites/5")
  for meaning in ["adjacent", "in line", "distance"] { cross_off(tab, "Ladle", meaning) }
  for _ in 0..6 {
    tab.click("Hint")
    tab.click("Explain")
    expect note(tab).contains(" So ") and not note(tab).contains("The Ladle means")
    tab.click("Mark it")
  }
}

test "a hint cites, chalks and sketches no more than its words say" {
  tab = open_tab("/")
  cross_off(tab, "Spear", "adjacent")
  press_hint(tab, 2)
  expect note(tab).contains("no two symbols share a meaning")
  expect tab.count(css(".cited, .chalk, .sketched")) == 0

  press_hint(tab, 3)
  expect note(tab)
    == "The Spear means “in line”: the Spear 0 at C1 allows no cone in its row and column. "
      + "So A1, B1, D1, C2 and C4 are bare."
  expect bays_with(tab, "cited") == "C1" and tab.count(css(".chalk .across")) == 1
  expect tab.count(css(".sketched, .chalk .around, .chalk circle")) == 0
}

test "a hint that holds for two meanings chalks out neither" {
  tab = open_tab("/sites/9")
  press_hint(tab, 14)
  expect note(tab).starts_with("So far, the Owl could mean") and tab.count(css(".chalk")) == 0
}

test "a two-sign hint sketches a cone on the ground, but doesn't mark it" {
  tab = open_tab("/sites/9")
  press_hint(tab, 11)
  expect bays_with(tab, "cited") == "C1 C3" and bays_with(tab, "sketched") == "C2"
  expect tab.count(css(".sketched .cone")) == 1 and bays_with(tab, "is-cone") == ""
}

test "there's no hint while a symbol has no meaning" {
  tab = open_tab("/")
  cross_off(tab, "Spear", "adjacent")
  cross_off(tab, "Spear", "in line")
  tab.press("h")
  expect tab.is_disabled("Hint")
  expect note(tab) == "The Spear must mean something. Bring back a meaning."
}

fn hold(tab: BrowserTab, key: Str) {
  tab.key_down(key)
  for _ in 0..15 { tab.key_repeat(key) }
  tab.key_up(key)
}

test "holding H down doesn't solve the lot" {
  tab = open_tab("/")
  hold(tab, "h")
  expect bays_with(tab, "is-cone") == ""
}

test "any key that asks for a hint takes it one stage, however long it's held" {
  tab = open_tab("/")
  tab.focus("Hint")
  key = each("h", "enter", "space")
  for stage in ["Explain", "Mark it", "Hint"] {
    hold(tab, key)
    expect tab.texts(css("button.hint")) == [stage]
    expect tab.count(css(".meaning[aria-pressed=true]")) == 2 * Int(stage == "Hint")
  }
}

// A hint that settles a symbol carries on through the glossary.

test "a hint's crossings are one step of Undo, and one consultation" {
  set_time_limit(120s)
  tab = open_tab("/sites/1")
  press_hint(tab, 3)
  both = spoken_notes(tab)
  expect both == ["adjacent for the Spear", "in line for the Ladle"]
  tab.click("Undo")
  expect spoken_notes(tab).is_empty() and tab.is_disabled("Undo")
  tab.click("Redo")
  expect spoken_notes(tab) == both
  solve_by_hints(tab)
  expect tab.texts(css(".credit")) == ["Restored by the visitor, after 4 consultations."]
}

test "a hint carries on only once it has settled a symbol" {
  set_time_limit(120s)
  tab = open_tab("/sites/3")
  press_hint(tab, 3)
  expect spoken_notes(tab) == ["adjacent for the Jewel"]
  press_hint(tab, 1)
  expect note(tab) == "Try each meaning on the Jewel 0 at A3." and highlighted(tab).is_empty()
  press_hint(tab, 1)
  expect highlighted(tab)
    == ["in line for the Ladle", "in line for the Owl", "distance for the Jewel"]
  press_hint(tab, 1)
  expect spoken_notes(tab) == [
    "in line for the Ladle", "in line for the Owl",
    "adjacent for the Jewel", "distance for the Jewel",
  ]
  press_hint(tab, 1)
  expect note(tab) == "See what the Jewel 0 at A3 says about the ground."
  solve_by_hints(tab)
  expect tab.has_text(css(".credit"), "in 9 consultations")
}

test "a hint carries on through each symbol that it settles, in order" {
  set_time_limit(120s)
  tab = open_tab("/sites/12")
  press_hint(tab, 6 * 3 + 2)
  expect note(tab).starts_with("Suppose that the Ladle means “distance”.")
  expect note(tab).ends_with(
    "So the Ladle doesn’t mean “distance”. "
      + "Now the Ladle means “in line”, so the Throne, the Owl and the Serpent can’t. "
      + "Then the Throne means “distance”, so the Owl can’t."
  )
  (before, crossings) = (spoken_notes(tab), highlighted(tab))
  expect crossings == [
    "distance for the Ladle", "in line for the Throne", "in line for the Owl",
    "distance for the Owl", "in line for the Serpent",
  ]
  press_hint(tab, 1)
  expect spoken_notes(tab).sorted() == (before + crossings).sorted()
  solve_by_hints(tab)
  expect tab.has_text(css(".credit"), "in 29 consultations")
}

test "one hint takes a meaning from all the symbols that still have it, and names just those" {
  set_time_limit(120s)
  tab = open_tab("/sites/3")
  for meaning in ["adjacent", "distance"] { cross_off(tab, "Jewel", meaning) }
  expect spoken_notes(tab) == ["adjacent for the Jewel", "distance for the Jewel"]
  is_owl_done = each(false, true)
  if is_owl_done { cross_off(tab, "Owl", "in line") }
  press_hint(tab, 1)
  expect note(tab) == "No two symbols share a meaning, and you know what the Jewel means."
  press_hint(tab, 1)
  expect note(tab)
    == "The Jewel means “in line”, and no two symbols share a meaning. "
      + "So the Ladle doesn’t mean “in line”."
      + if is_owl_done { "" } else { " Nor does the Owl." }
  press_hint(tab, 1)
  expect spoken_notes(tab) == [
    "in line for the Ladle", "in line for the Owl",
    "adjacent for the Jewel", "distance for the Jewel",
  ]
}

test "a hint doesn't carry on from a symbol that a guess helps to settle" {
  // The Owl does mean adjacent, but that can't be shown yet.
  tab = open_tab("/sites/3")
  cross_off(tab, "Owl", "distance")
  press_hint(tab, 5)
  expect note(tab).ends_with("Now the Jewel means “in line”, so the Ladle and the Owl can’t.")
  expect not highlighted(tab).has("adjacent for the Ladle")
}

// How long a hint lasts.

test "a hint stays while it's being followed, and goes when its grounds are taken back" {
  tab = open_tab("/")
  press_hint(tab, 5)
  expect bays_with(tab, "hinted") == "A1 B1 D1 C2 C4"
  tab.right_click(css("#bay-B1"))
  expect bays_with(tab, "hinted") == "A1 D1 C2 C4"
  cross_off(tab, "Spear", "adjacent")
  expect bays_with(tab, "hinted") == "" and tab.is_visible("Hint")
}

test "a hint stays while its crossings are made by hand, and a press makes the rest" {
  set_time_limit(120s)
  tab = open_tab("/sites/3")
  press_hint(tab, 5)
  explanation = note(tab)
  cross_off(tab, "Jewel", "distance")
  expect note(tab) == explanation
  expect highlighted(tab) == ["in line for the Ladle", "in line for the Owl"]
  if each(true, false) {
    tab.click("Mark it")
  } else {
    cross_off(tab, "Owl", "in line")
    expect note(tab) == explanation
    cross_off(tab, "Ladle", "in line")
  }

  expect tab.is_enabled("Hint")
    and spoken_notes(tab) == [
      "in line for the Ladle", "in line for the Owl",
      "adjacent for the Jewel", "distance for the Jewel",
    ]
  cross_off(tab, "Ladle", "adjacent")
  cross_off(tab, "Owl", "distance")
  click_bays(tab, "B1 D1 B2 D2 E2 D5 E5")
  expect tab.texts(css(".credit")) == ["Restored by the visitor, after 2 consultations."]
}

test "a hint goes when a crossing that it left unsaid is taken back" {
  tab = open_tab("/sites/3")
  cross_off(tab, "Owl", "in line")
  press_hint(tab, 5)
  expect note(tab).ends_with("Now the Jewel means “in line”, so the Ladle can’t.")
  cross_off(tab, "Owl", "in line")
  expect tab.is_enabled("Hint") and highlighted(tab).is_empty()
}

test "a hint gives way when a symbol loses its last meaning" {
  tab = open_tab("/")
  tab.click("Hint")
  cross_off(tab, "Ladle", "adjacent")
  cross_off(tab, "Ladle", "in line")
  expect note(tab) == "The Ladle must mean something. Bring back a meaning."
}

test "a hint goes when the lot is solved without it, and Undo doesn't bring it back" {
  set_time_limit(120s)
  tab = open_tab("/sites/1")
  press_hint(tab, 3 + 1)
  click_bays(tab, "B2 D2 D3 A4")
  expect note(tab) == "See what the Spear 0 at C1 says about the ground."
  click_bays(tab, "B4")
  tab.click("Undo")
  expect tab.is_enabled("Hint") and note_title(tab) == "Field note"
}
