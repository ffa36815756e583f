import test_tabs { css, open_tab }

with test_tabs

test "the aqueduct is clear of the lighthouse on a small phone" {
  set_time_limit(120s)
  tab = open_tab("/?train=grand&no={each(37, 1)}")
  tab.resize(360, 780)
  aqueduct = tab.bounding_box(css(".sights span", text: "aqueduct"))
  expect not aqueduct.overlaps(tab.bounding_box(css(".sights span", text: "lighthouse")))
  expect not tab.overflows_horizontally(css("html"))
}
