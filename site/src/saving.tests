import test_tabs { css, open_blank_tab, open_tab }
import ./playing { bays_with, click_bays, cross_off, spoken_notes, supposition }
import ./rules/helpers { at, lot_of }

test "a saved cone on a sign, or off the lot, is left out" {
  lot = lot_of("A1 . / . .")
  sheet = Sheet { facts: [:cone(at("A1")), :cone(at("B2")), :cone(at("C1"))] }
  expect sheet.notes(lot) == Notes.blank(lot).adding([:cone(at("B2"))])
}

test "a trial comes back from its JSON as it was" (scribbles: List<u8>) {
  lot = lot_of("A1 . . / . . . / . . P1")
  facts = possible_facts(lot)
  inked = Work(Notes.blank(lot).adding([:cone(at("B1")), :crossed(:arrow, :line)]))
  supposed = each(Supposition.cone(at("B2")), Supposition.means(:arrow, :distance))
  begun = inked.supposing(lot, supposed) else panic("That can be supposed.")
  work = begun.revised(begun.notes.adding(scribbles.map(n => facts[n % facts.size])))
  expect json.decode<Sheet>(json.encode(Sheet {}.holding(lot, work))).work(lot) == work
}

test "a sheet from before there were trials is all ink" {
  lot = lot_of("A1 . / . .")
  text = `{"facts":[{"cone":{"column":1,"row":1}}],"hints":2}`
  expect json.decode<Sheet>(text).work(lot) == Work(Notes.blank(lot).adding([:cone(at("B2"))]))
}

test "a saved trial can't put pencil over ink or a sign, or suppose what's inked" {
  lot = lot_of("A1 . / . .")
  inked = Sheet { facts: [:cone(at("B2"))] }
  pencil: List<Fact> = [:bare(at("B2")), :cone(at("A1")), :cone(at("C1")), :bare(at("B1"))]
  expect Sheet { ..inked, trial: SavedTrial { supposition: :cone(at("B1")), pencil } }.work(lot)
    == inked.work(lot).supposing(lot, :cone(at("B1")))
  expect Sheet { ..inked, trial: SavedTrial { supposition: :bare(at("B2")), pencil } }.work(lot)
    == inked.work(lot)
}

test "each site keeps its own ground and glossary through a reload" with test_tabs {
  tab = open_tab("/sites/1")
  click_bays(tab, "A2")
  tab.right_click(css("#bay-B2"))
  cross_off(tab, "Spear", "adjacent")
  tab.visit("/sites/2")
  expect tab.count(css(".is-cone, .settled")) == 0
  tab.visit("/sites/1")
  tab.reload()
  expect tab.is_visible("A2, cone") and tab.is_visible("B2, bare")
  expect tab.texts(css(".settled")) == ["in line"]
}

test "two tabs share a dig, and neither can undo the other's work" with test_tabs {
  (first, second) = (open_tab("/"), open_tab("/"))
  click_bays(first, "A2")
  first.click("Hint")
  click_bays(second, "B2")
  expect first.is_disabled("Undo") and first.is_visible("Hint")
  click_bays(first, "D2")
  expect bays_with(second, "is-cone") == "A2 B2 D2"
}

test "the game goes on when the save is damaged, or storage is full" with test_tabs {
  tab = open_tab("/")
  click_bays(tab, "A2")
  for key in tab.stored_keys(:local) { tab.store(:local, key, "rubble") }
  tab.reload()
  tab.set_storage_full(true)
  click_bays(tab, "B2 D2")
  expect bays_with(tab, "is-cone") == "B2 D2"
}

// Players' browsers hold sheets under these keys, so a new kind of key would lose their work.
test "a sheet is filed under its lot's whole plan" {
  expect sheet_key(lot_of("A1 . / . P12")) == "sheet:A1./.P12"
}

// Players' browsers hold text like this, so mend the code and leave it as it is.
test "a save with ink, a trial and a hint opens as it was left" with test_tabs {
  set_time_limit(120s)
  text = `{"facts":[{"crossed":["arrow","adjacent"]},{"cone":{"column":1,"row":1}}],"hints":1,`
    + `"trial":{"supposition":{"means":["parking","adjacent"]},`
    + `"pencil":[{"crossed":["parking","line"]},{"bare":{"column":0,"row":0}}]}}`
  tab = open_blank_tab()
  tab.store(:local, "sheet:..A0./..../.P3P4./...A4", text)
  tab.visit("/sites/1")
  expect supposition(tab) == "Supposing that the Ladle means “adjacent”."
  expect spoken_notes(tab) == [
    "A1, bare, in pencil",
    "B2, cone",
    "adjacent for the Spear",
    "in line for the Ladle, in pencil, by supposition",
  ]
  tab.click("Keep")
  click_bays(tab, "D2 D3 A4 B4")
  expect tab.texts(css(".credit")) == ["Restored by the visitor, after 1 consultation."]
}
