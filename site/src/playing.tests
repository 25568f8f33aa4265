// Steps and questions that the page tests share.
import test_tabs { BrowserTab, css, open_blank_tab }
import ./rules/bay { field }

pub fn open_screen(address: Str, has_touch: Bool, width: Int = 1280) -> BrowserTab {
  tab = open_blank_tab()
  if has_touch { tab.add_touch_screen() }
  tab.resize(width, 800)
  tab.visit(address)
  tab
}

pub fn open_phone(address: Str) -> BrowserTab { open_screen(address, has_touch: true, width: 390) }

pub fn point_at_bay(tab: BrowserTab, name: Str) { tab.point_at(css("#bay-{name}"), 20.0, 20.0) }

// Presses the mouse on the route's first bay, moves it through the rest, and keeps it down.
pub fn begin_drag(tab: BrowserTab, route: Str) {
  for i, name in route.words().list() {
    point_at_bay(tab, name)
    if i == 0 { tab.pointer_down() }
  }
}

pub fn drag(tab: BrowserTab, route: Str) {
  begin_drag(tab, route)
  tab.pointer_up()
}

// Puts a finger on the route's first bay, slides it through the rest, and keeps it down.
pub fn begin_touch(tab: BrowserTab, route: Str, finger: Int = 1) {
  for i, name in route.words().list() {
    bay = css("#bay-{name}")
    if i == 0 {
      tab.finger_down(bay, 20.0, 20.0, finger)
    } else {
      tab.finger_move(bay, 20.0, 20.0, finger)
    }
  }
}

pub fn pinch(tab: BrowserTab, first: Str, second: Str) {
  tab.finger_down(css(first), 10.0, 10.0)
  spread(tab, second)
}

// Adds a second finger to the one that's down, and pinches.
pub fn spread(tab: BrowserTab, second: Str) {
  tab.finger_down(css(second), 10.0, 10.0, finger: 2)
  tab.finger_move(css(second), 150.0, 10.0, finger: 2)
  tab.finger_up()
  tab.finger_up(finger: 2)
}

// How drawn_lot gives site 1 before anything is marked.
pub const blank_first_site = ". . A0 . / . . . . / . P3 P4 . / . . . A4"

pub fn click_bays(tab: BrowserTab, names: Str) {
  for name in names.words() { tab.click(css("#bay-{name}")) }
}

// Reads the lot back from what's drawn in it, with ^ for a cone and x for a chalk cross.
pub fn drawn_lot(tab: BrowserTab) -> Text {
  letters = tab.texts(css(".letters span"))
  var rows = List<Text>()
  for row in 1..=letters.size {
    rows.push(letters.map(letter => drawn_bay(tab, "#bay-{letter}{row}")).join(" "))
  }

  rows.join(" / ")
}

fn drawn_bay(tab: BrowserTab, bay: Str) -> Text {
  if tab.count(css("{bay} .cone")) > 0 { return "^" }
  if tab.count(css("{bay} .chalk-cross")) > 0 { return "x" }
  if tab.count(css("{bay} .glyph")) == 0 { return "." }
  letter = tab.attribute(css("{bay} .glyph"), "data-symbol") else "?"
  "{letter}{tab.texts(css("{bay} text"))[0]}"
}

pub fn cross_off(tab: BrowserTab, symbol: Str, meaning: Str) {
  tab.click("Cross off {meaning} for the {symbol}")
}

pub fn note(tab: BrowserTab) -> Text { tab.texts(css(".notebook section p")).join(" ") }

pub fn note_title(tab: BrowserTab) -> Text { tab.texts(css(".notebook h2")).join(" ") }

// The names of the bays that have a class, in reading order.
pub fn bays_with(tab: BrowserTab, class_name: Str) -> Text {
  names = field.map(bay => bay.name())
  names.filter(name => tab.count(css("#bay-{name}.{class_name}")) > 0).join(" ")
}

pub fn ink_first_glossary(tab: BrowserTab) {
  cross_off(tab, "Spear", "adjacent")
  cross_off(tab, "Ladle", "in line")
}

pub fn mark_ground(tab: BrowserTab, cones: Str, bare: Str) {
  click_bays(tab, cones)
  tab.click("Bare")
  click_bays(tab, bare)
}

pub fn solve_first_site(tab: BrowserTab) {
  ink_first_glossary(tab)
  click_bays(tab, "B2 D2 D3 A4 B4")
}

// It takes three presses to follow a hint.
pub fn press_hint(tab: BrowserTab, times: Int) {
  for _ in 0..times { tab.press("h") }
}

pub fn solve_by_hints(tab: BrowserTab) {
  while tab.count(css(".label")) == 0 { tab.press("h") }
}

pub fn suppose_bay(tab: BrowserTab, name: Str) {
  tab.click("Suppose")
  click_bays(tab, name)
}

pub fn suppose_meaning(tab: BrowserTab, symbol: Str, meaning: Str) {
  tab.click("Suppose")
  cross_off(tab, symbol, meaning)
}

pub fn supposition(tab: BrowserTab) -> Text { tab.texts(css(".supposition")).join(" ") }

// Every mark and crossing, as a screen reader says it.
pub fn spoken_notes(tab: BrowserTab) -> List<Text> {
  bays = bays_with(tab, "bay:not(.is-unknown, .has-sign)")
  spoken = bays.words().list().map(name => tab.name_of(css("#bay-{name}")))
  spoken + meanings_with(tab, "[aria-pressed=true]")
}

pub fn highlighted(tab: BrowserTab) -> List<Text> { meanings_with(tab, ".hinted") }

fn meanings_with(tab: BrowserTab, selector: Str) -> List<Text> {
  var spoken = List<Text>()
  for row in 1..=tab.count(css(".entry")) {
    for column in 1..=4 {
      meaning = css(".entry:nth-of-type({row}) .meaning:nth-of-type({column}){selector}")
      if tab.count(meaning) > 0 { spoken.push(tab.name_of(meaning).replace("Cross off ", "")) }
    }
  }

  spoken
}

pub fn confirm_button() -> Text { css("dialog button", text: "Start over") }

pub fn start_over(tab: BrowserTab) {
  tab.click("Start over")
  tab.click(confirm_button())
}

pub fn all_saves(tab: BrowserTab) -> List<Text?> {
  tab.stored_keys(:local).map(key => tab.stored(:local, key))
}

pub fn credit_shown(tab: BrowserTab) -> Text { tab.texts(css(".credit")).join(" ") }
