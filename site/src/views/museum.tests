import json
import random
import test_tabs { css, open_blank_tab, open_tab, wait }
import ../playing { all_saves, press_hint, solve_by_hints, solve_first_site, start_over }
import ../saving { sheet_key }

with test_tabs

test "an empty museum shows no cones, and leads to any site" {
  tab = open_tab("/museum")
  expect tab.is_visible("0 of 12 sites restored")
  expect tab.count(css(".buried")) == 12 and tab.count(css(".gallery .cone")) == 0
  tab.click(css("cite", text: "The Great Apron"))
  expect tab.address() == "/sites/8"
}

test "a solved site is hung once, and stays after starting over" {
  tab = open_tab("/")
  solve_first_site(tab)
  tab.click("Undo")
  tab.click("Redo")
  start_over(tab)
  tab.visit("/museum")
  expect tab.is_visible("1 of 12 sites restored") and tab.texts(css(".tally")) == ["1"]
  expect tab.texts(css(".restored cite")) == ["Shrine of the Keepers of Custom"]
  expect tab.count(css(".gallery .cone")) == 5
  for place in ["100 100", "300 100", "300 200", "0 300", "100 300"] {
    expect tab.count(css("[transform='translate({place})'] .cone")) == 1
  }
}

test "the front page moves on to the first unsolved site, but not while its label is being read" {
  tab = open_tab("/")
  solve_first_site(tab)
  expect tab.texts(css("h1")) == ["The Lesser Forecourt"]
  tab.visit("/")
  expect tab.texts(css("h1")) == ["The Curved Approach"]
}

test "an unfinished survey can be found again, and is the same for a friend" {
  tab = open_tab("/museum")
  tab.click("New clay survey")
  address = tab.address()
  expect tab.count(css(".bay")) == 36 and tab.count(css(".entry")) == 4
  friend = open_tab(address, browser: "friend")
  expect friend.texts(css(".bay")) == tab.texts(css(".bay"))

  tab.visit("/museum")
  tab.click(css(".depths a"))
  expect tab.address() == address
}

test "a solved survey is hung apart from the sites, and leads to another" {
  set_time_limit(120s)
  tab = open_tab("/museum")
  tab.click("New topsoil survey")
  address = tab.address()
  solve_by_hints(tab)
  expect open_tab("/museum").count(css(".depths a")) == 0
  tab.click("Another survey")
  expect tab.address() != address and tab.address().starts_with("/surveys/topsoil/")
  expect tab.count(css(".label, .is-cone")) == 0 and tab.is_disabled("Undo")

  tab.visit("/museum")
  expect tab.count(css(".surveys .restored")) == 1 and tab.is_visible("0 of 12 sites restored")
  expect tab.count(css(".depths a")) == 1
}

test "the last site leads to the finished museum, and so does the front page" {
  set_time_limit(120s)
  earlier = expedition[..11].map(dig => {
    puzzle = dig.puzzle()
    Exhibit { dig, lot: copy puzzle.lot, cones: copy puzzle.answer.cones }
  })

  tab = open_tab("/sites/12")
  tab.store(:local, "exhibits", json.encode(earlier))
  solve_by_hints(tab)
  expect tab.has_text(css(".particulars"), "Gridlock. Sacred polymer on asphalt. 13 cones, with 6 ")
  expect tab.texts(css(".desk a")) == ["See it in the museum"]

  tab.visit("/")
  expect tab.address() == "/museum" and tab.is_visible("12 of 12 sites restored")
}

// The sites were picked from what the generator makes, so some share their notes with a survey.
test "a site that was first solved as a survey is hung when it's opened" {
  set_time_limit(120s)
  tab = open_tab("/surveys/topsoil/4035")
  solve_by_hints(tab)
  tab.visit("/sites/5")
  tab.click("See it in the museum")
  expect tab.texts(css(".sites .restored cite")) == ["Place of the Weighing of Souls"]
}

type Mishap = full_storage | lost_exhibits | damaged_exhibits | notes_from_elsewhere

test "a lot that shows its label is in the museum once, whatever happened to the saves" {
  set_time_limit(120s)
  tab = open_tab("/sites/1")
  solve_first_site(tab)
  key = sheet_key(sites[0].lot())
  solved = tab.stored(:local, key) else panic("It was saved.")
  match Mishap.all[each(0..4)] {
    :lost_exhibits => tab.store(:local, "exhibits", "[]")
    :damaged_exhibits => {
      tab.store(:local, "exhibits", "rubble")
      tab.reload()  // Until then, the page keeps the last list that it could read.
    }
    :full_storage => {
      start_over(tab)
      tab.store(:local, "exhibits", none)
      tab.store(:local, key, solved, is_heard: false)
      tab.set_storage_full(true)
      tab.reload()
      tab.set_storage_full(false)
      tab.reload()
    }
    :notes_from_elsewhere => {
      start_over(tab)
      tab.store(:local, "exhibits", none)
      tab.store(:local, key, solved)
    }
  }

  expect tab.count(css(".label")) == 1 and tab.texts(css(".tally")) == ["1"]
  expect open_tab("/").address() == "/sites/2"
}

test "starting a new survey doesn't lose one that has notes" {
  tab = open_tab("/museum")
  tab.click("New clay survey")
  name = tab.texts(css("h1"))[0]
  press_hint(tab, 3)
  tab.back()
  expect tab.texts(css(".depths a")) == ["Go back to {name}"]
  tab.click("New clay survey")
  tab.back()
  expect tab.texts(css(".depths a")).has("Go back to {name}")
}

test "the museum leads to just the surveys that have notes, however they were reached" {
  set_time_limit(120s)
  digs = [Dig.survey(:topsoil, 1), Dig.survey(:topsoil, 2), Dig.survey(:clay, 1)]
  var rng = random.new(each(1, 2)), has_notes = [false; 3]
  (tab, museum) = (open_blank_tab(), open_tab("/museum"))
  for _ in 0..8 {
    chosen = rng.below(3)
    tab.visit(digs[chosen].address())
    if has_notes[chosen] { start_over(tab) } else { tab.click(css(".key + .entry h3 + .meaning")) }
    has_notes[chosen] = not has_notes[chosen]
    for i, dig in digs {
      expect museum.count(css(".depths a[href='{dig.address()}']")) == Int(has_notes[i])
    }
  }
}

test "a survey's label reads as it did at the dig, and reading it by keys changes nothing" {
  set_time_limit(120s)
  tab = open_tab("/surveys/topsoil/1")
  solve_by_hints(tab)
  at_the_dig = tab.texts(css(".label"))
  tab.visit("/museum")
  (saved, shown) = (all_saves(tab), tab.screen())

  tab.press_in("Read the label for Lot 1", "enter")
  expect tab.texts(css(".label")) == at_the_dig
  tab.press("escape")
  expect tab.is_focused("Read the label for Lot 1")
  expect all_saves(tab) == saved and tab.screen() == shown
}

test "on a small phone, a tap opens a label at its top, and it fits" {
  set_time_limit(120s)
  tab = open_tab("/sites/1")
  solve_by_hints(tab)
  (width, height) = each((340, 600), (640, 320))
  tab.resize(width, height)
  tab.visit("/museum")
  tab.tap("Read the label for The Lesser Forecourt")
  wait(1s)
  (frame, label) = (tab.bounding_box(css("dialog")), tab.bounding_box(css(".label")))
  expect 0.0 <= frame.x <= F64(width) - frame.width and 0.0 <= frame.y <= label.y
  expect not tab.overflows_horizontally(css("dialog"))
  tab.tap("Back to the gallery")
  expect tab.count(css(".label")) == 0
}
