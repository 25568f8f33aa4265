import test_tabs { css, open_tab }
import ../playing { cross_off }
import ../rules/bay { square }

with test_tabs

test "the glossary lists the lot's symbols, and its examples have the right numbers" {
  tab = open_tab("/sites/5")
  expect tab.texts(css(".entry h3")) == ["Ladle", "Throne", "Owl"]
  expect tab.texts(css(".key b")) == ["adjacent", "in line", "clusters", "distance"]
  expect tab.texts(css(".example text")) == ["3", "3", "2", "2"]
}

test "the last meaning left is ringed, and a crossing can be taken back" {
  tab = open_tab("/")
  cross_off(tab, "Spear", "adjacent")
  expect tab.texts(css(".meaning[aria-pressed=true]")) == ["adjacent"]
  expect tab.texts(css(".settled")) == ["in line"]
  cross_off(tab, "Spear", "adjacent")
  expect tab.count(css(".settled")) == 0
}

test "the glossary and the instructions describe each meaning as what it is" {
  tab = open_tab("/sites/5")
  expect tab.texts(css(".key p")) == [
    "adjacent Cones in the eight bays around it",
    "in line Cones anywhere in its row and column",
    "clusters Groups, joined by sides, in the eight bays around it",
    "distance Steps to the nearest cone, never diagonal",
  ]
  tab.click("How to play")
  expect tab.texts(css(".help > ul li > span")) == [
    "adjacent The cones that touch the sign, by a side or a corner.",
    "in line The cones in its whole row and column. Nothing blocks the view.",
    "clusters The separate groups in the eight bays around it. Sides join cones, corners don’t.",
    "distance The steps to the nearest cone, across and down. Signs are walked over.",
  ]
}

test "each example shades the bays that its meaning looks at" {
  tab = open_tab("/sites/5")
  for i, expected in [
    "B2 C2 D2 B3 D3 B4 C4 D4",
    "C1 C2 A3 B3 D3 E3 C4 C5",
    "B2 C2 D2 B3 D3 B4 C4 D4",
    "C1 B2 C2 D2 A3 B3 D3 E3 B4 C4 D4 C5",
  ] {
    shaded = square(5).filter(bay => {
      place = "[transform='translate({bay.column * 10} {bay.row * 10})']"
      tab.count(css(".key li:nth-child({i + 1}) {place} .seen")) == 1
    })

    expect shaded.map(bay => bay.name()).join(" ") == expected
  }
}
