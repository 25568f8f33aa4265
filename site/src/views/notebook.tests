// The objections that the note makes, and when it says "Nearly there".
import test_tabs { css, open_tab }
import ../playing { bays_with, click_bays, cross_off, mark_ground, note, note_title }

with test_tabs

test "a symbol whose signs need different meanings draws an objection, once every bay is marked" {
  tab = open_tab("/sites/1")
  mark_ground(tab, "A2 B2 D2 D3 A4 B4", "A1 B1 D1 C2 A3 C4")
  expect note_title(tab) == "Objection"
  expect note(tab)
    == "With these marks, no one meaning that you’ve left suits every sign of the Ladle."
  click_bays(tab, "A1")
  expect note_title(tab) == "Field note"
}

test "symbols that need the same meaning draw an objection, and no other is named" {
  set_time_limit(120s)
  tab = open_tab("/sites/3")
  mark_ground(tab, "B1 D1 B2 E2 D5 E5", "A1 C1 A2 C2 D2 B3 D3 B4 E4 A5 B5 C5")
  expect note_title(tab) == "Objection"
  expect note(tab)
    == "With these marks, too few of the meanings that you’ve left suit the Owl and the Jewel "
      + "for each to have its own."
  tab.right_click(css("#bay-D2"))
  expect tab.is_visible("D2, cone") and note_title(tab) == "Nearly there"
}

test "the right ground is nearly there until a true meaning is crossed off" {
  tab = open_tab("/sites/1")
  mark_ground(tab, "B2 D2 D3 A4 B4", "A1 B1 D1 A2 C2 A3 C4")
  expect note_title(tab) == "Nearly there"
  cross_off(tab, "Ladle", "adjacent")
  expect note(tab) == "With these marks, no meaning that you’ve left suits the Ladle 4 at C3."
}

test "a glossary that breaks the rules draws an objection" {
  tab = open_tab("/")
  cross_off(tab, "Spear", "adjacent")
  cross_off(tab, "Ladle", "adjacent")
  expect note(tab) == "The Spear and the Ladle can’t both mean “in line”."
  cross_off(tab, "Ladle", "in line")
  expect note(tab) == "The Ladle must mean something. Bring back a meaning."
}

test "a sign objects only once the player's own glossary leaves it no way out" {
  tab = open_tab("/")
  click_bays(tab, "A1")
  expect bays_with(tab, "broken") == ""
  cross_off(tab, "Spear", "adjacent")
  expect bays_with(tab, "broken") == "C1"
  expect note(tab) == "With these marks, no meaning that you’ve left suits the Spear 0 at C1."
}
