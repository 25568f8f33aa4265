// Fingers on the lot, and the pinches and interruptions that take a touch back.
import test_tabs { BrowserTab, css, open_tab, wait }
import ../playing {
  all_saves, bays_with, begin_touch, blank_first_site, click_bays, credit_shown, drawn_lot,
  ink_first_glossary, open_phone, open_screen, pinch, press_hint, solve_by_hints, solve_first_site,
  spread,
}

with test_tabs

test "a finger can tap and drag, and a drag that's interrupted is taken back" {
  tab = open_screen("/sites/1", has_touch: true)
  tab.tap(css("#bay-D1"))
  begin_touch(tab, "A1 A3")
  tab.finger_up()
  begin_touch(tab, "B2 D2")
  tab.cancel_touch()
  tab.tap(css("#bay-C4"))
  expect drawn_lot(tab) == "^ . A0 ^ / ^ . . . / ^ P3 P4 . / . . ^ A4"
}

test "two fingers don't paint a line between them" {
  tab = open_screen("/sites/1", has_touch: true)
  begin_touch(tab, "A2")
  begin_touch(tab, "D2", finger: 2)
  tab.finger_move(css("#bay-A2"), 20.0, 28.0)
  expect bays_with(tab, "is-cone") == "A2 D2"

  // Any further, and the browser takes it for a pinch.
  tab.finger_move(css("#bay-A2"), 20.0, 50.0)
  expect bays_with(tab, "is-cone") == ""
}

test "however a press ended, a later click with no press makes its mark" {
  set_time_limit(120s)
  tab = open_screen("/sites/1", has_touch: true)
  begin_touch(tab, each("A1", "A1 A3"))
  if each(false, true) { tab.cancel_touch() } else { tab.finger_up() }
  wait(1s)
  tab.fire_event(css("#bay-D2"), "click")
  expect tab.is_visible("D2, cone")
}

test "pinching to zoom doesn't move a cone" {
  tab = open_screen("/sites/1", has_touch: true)
  tab.tap(css("#bay-B2"))
  pinch(tab, "#bay-B2", "#bay-C2")
  expect bays_with(tab, "is-cone") == "B2"
}

test "wherever a pinch begins, it leaves the notes, the hint, Undo and Redo as they were" {
  set_time_limit(120s)
  tab = open_screen("/sites/1", has_touch: true)
  press_hint(tab, 3 * 3)
  tab.press("ctrl+z")
  press_hint(tab, 1)
  before = tab.screen()
  expect tab.is_enabled("Redo") and tab.is_visible("Explain") and tab.is_visible("A1, bare")

  (first, second) =
    each(("#bay-A1", "#bay-B2"), ("#bay-A2", "#bay-B3"), ("#bay-B3", "#bay-C4"), ("#bay-A2", "h1"))
  pinch(tab, first, second)
  expect tab.screen() == before
  tab.press("ctrl+z")
  expect drawn_lot(tab) == blank_first_site
}

test "a pinch supposes nothing, and the choosing goes on" {
  set_time_limit(120s)
  tab = open_screen("/sites/1", has_touch: true)
  tab.tap("Suppose")
  choosing = tab.screen()
  pinch(tab, "#bay-A2", "#bay-B2")
  expect tab.screen() == choosing
}

test "a hint that's asked for during a touch is taken back with it, but still counts" {
  set_time_limit(120s)
  tab = open_phone("/sites/1")
  before = tab.screen()
  begin_touch(tab, "A2")
  press_hint(tab, 1)
  expect tab.is_visible("Explain")
  tab.cancel_touch()
  expect tab.screen() == before
  solve_first_site(tab)
  expect credit_shown(tab) == "Restored by the visitor, after 1 consultation."
}

fn nearly_solve_on_phone() -> BrowserTab {
  tab = open_phone("/sites/1")
  ink_first_glossary(tab)
  click_bays(tab, "B2 D2 D3 A4")
  tab
}

test "a pinch or an interrupted touch on the last cone's bay earns no exhibit, and no credit" {
  set_time_limit(120s)
  tab = nearly_solve_on_phone()
  pinch(tab, "#bay-B4", "#bay-C2")
  begin_touch(tab, "B4")
  tab.cancel_touch()
  expect tab.is_visible("B4, unknown")
  tab.visit("/museum")
  expect tab.is_visible("0 of 12 sites restored")
  tab.visit("/")
  expect tab.address() == "/sites/1"

  if each(true, false) {
    solve_by_hints(tab)
    expect credit_shown(tab) == "Restored by the visitor, after 2 consultations."
  } else {
    tab.tap(css("#bay-B4"))
    expect credit_shown(tab) == "Restored by the visitor, unaided."
  }

  tab.visit("/museum")
  expect tab.is_visible("1 of 12 sites restored")
}

// The cones that are down, and where a finger lands and slides to. Each touch would solve the lot,
// give it its first note, or rub out its only one.
const touches = [
  ("B2 D2 D3 A4", "B4", "B4"),
  ("B2 D2 D3", "A4", "B4"),
  ("B2 D2 D3 A4 B4 A1", "A1", "A1"),
  ("", "A2", "A2"),
  ("A2", "A2", "A2"),
]

type TakingBack = pinched | interrupted | reloaded

test "a touch that's taken back leaves nothing in the saves, in this tab or in another" {
  set_time_limit(240s)
  (cones, from, to) = each(touches)
  (tab, other) = (open_screen("/sites/1", has_touch: true), open_tab("/sites/1"))
  click_bays(other, cones)
  if cones.size > 2 { ink_first_glossary(other) }
  (saves, screens) = (all_saves(tab), [tab.screen(), other.screen()])
  for way in TakingBack.all {
    // Once a finger has begun to drag, the browser won't zoom, and a second finger just marks.
    if way == :pinched and from != to { continue }
    begin_touch(tab, "{from} {to}")
    expect tab.screen() != screens[0]
    wait(1s)
    expect not tab.is_visible(css(".label:focus"))
    match way {
      :pinched => spread(tab, "#bay-C2")
      :interrupted => tab.cancel_touch()
      :reloaded => tab.reload()
    }

    expect all_saves(tab) == saves and [tab.screen(), other.screen()] == screens
  }
}

test "a touch that stands reaches the museum and the other tabs once the finger lifts" {
  set_time_limit(120s)
  (tab, other) = (nearly_solve_on_phone(), open_tab("/sites/1"))
  begin_touch(tab, "B4")
  expect tab.is_visible("B4, cone") and other.is_visible("B4, unknown")
  tab.finger_up()
  wait(1s)
  for either in [tab, other] { expect either.texts(css(".tally")) == ["1"] }
  expect tab.is_visible(css(".label:focus")) and other.is_visible("B4, cone")
}

test "a touch doesn't save over what another tab has noted meanwhile" {
  set_time_limit(120s)
  (tab, other) = (nearly_solve_on_phone(), open_tab("/sites/1"))
  begin_touch(tab, "B4")
  click_bays(other, "A2")
  if each(true, false) { tab.finger_up() } else { tab.cancel_touch() }
  for either in [tab, other] {
    expect bays_with(either, "is-cone") == "A2 B2 D2 D3 A4" and either.count(css(".tally")) == 0
  }
}
