import test_tabs { BrowserTab, css, open_tab }
import ../playing { cross_off }
import ../rules/bay { square }

with test_tabs

// The bays of a 5 by 5 lot that lie under these chalk shapes, as the browser lays them out.
fn bays_under(tab: BrowserTab, shapes: Str) -> Text {
  boxes = tab.bounding_boxes(css(".chalk :is({shapes})"))
  bays = tab.bounding_boxes(css(".bay"))
  covered = square(5).filter(bay => boxes.any(box => box.overlaps(bays[bay.row * 5 + bay.column])))
  covered.map(bay => bay.name()).join(" ")
}

test "pointing at a sign chalks out the meanings that the player has left it" {
  tab = open_tab("/sites/5")
  tab.hover("C4, Ladle 2")
  expect bays_under(tab, ".around") == "B3 C3 D3 B4 C4 D4 B5 C5 D5"
  expect bays_under(tab, ".across, .down") == "C1 C2 C3 A4 B4 C4 D4 E4 C5"
  expect bays_under(tab, "circle") == "C2 B3 D3 A4 E4 D5"  // B5 is as far, but has a sign.

  cross_off(tab, "Ladle", "in line")
  expect tab.count(css(".chalk")) == 0
  tab.hover("C4, Ladle 2")
  expect tab.count(css(".chalk rect")) == 1
}

test "a settled symbol is chalked with just its own meaning" {
  (kept, counts) = each(
    ("adjacent", [1, 0, 0]),
    ("in line", [0, 2, 0]),
    ("clusters", [1, 0, 0]),
    ("distance", [0, 0, 6]),
  )
  tab = open_tab("/sites/5")
  for meaning in ["adjacent", "in line", "clusters", "distance"] {
    if meaning != kept { cross_off(tab, "Ladle", meaning) }
  }

  tab.hover("C4, Ladle 2")
  for i, shapes in [".around", ".across, .down", "circle"] {
    expect tab.count(css(".chalk :is({shapes})")) == counts[i]
  }
}
