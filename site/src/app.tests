import test_tabs { css, open_tab }

with test_tabs

test "the first picture has each tycoon's ladder, and the rest of the town in the street" {
  tab = open_tab("/")
  expect tab.texts(css(".camp-you .name")) == ["Ladder Factory"]
  expect tab.texts(css(".camp-you .caption")) == ["you own 51%"]
  expect tab.texts(css(".camp-vane .caption")) == ["she owns 51%", "she owns 26%"]
  expect tab.count(css(".company.camp-none")) == 7

  // The Bakery has works of $8,000, and $8,800 in cash.
  expect tab.texts(css("[data-company=bakery] .caption")) == ["$168 a share"]
}
