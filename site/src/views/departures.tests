import test_tabs { css, open_tab, role }
import ../playing { cell, click_each, draw, picked, whereabouts }

with test_tabs

test "each crossing keeps its own grid, and Back returns to the last one" {
  set_time_limit(120s)
  tab = open_tab("/")
  draw(tab, "Nurse", 2, 0, 1)
  tab.click("Milk Train No. 1")
  expect tab.is_visible("Milk Train No. 1, started")
    and tab.is_visible("8 passengers, 6 bunks, 6 legs")
  tab.click("Moonlight Express No. 2, not started")
  expect tab.address() == "/?train=express&no=2" and not tab.is_visible(role(:dialog))
  expect tab.count(css(".cell")) == 36 and tab.count(css(".passenger")) == 8
  expect whereabouts(tab) == [] and tab.is_disabled("Undo")

  // Neither this passenger nor this cell exists on the smaller train.
  draw(tab, tab.texts(css(".passenger strong"))[7], 5, 4, 5)
  tab.back()
  expect whereabouts(tab) == ["Nurse: upper 2, Ansk to Cray"]
  expect picked(tab) == ["Detective"]
  expect tab.attribute(cell(0, 0), "tabindex") == "0"
}

test "a link gives a friend the same puzzle" {
  set_time_limit(120s)
  mine = open_tab("/?train=mail&no=77")
  theirs = open_tab(mine.address(), browser: "phone")
  expect theirs.is_visible("Night Mail No. 77")
  expect theirs.texts(css(".quote")) == mine.texts(css(".quote"))
}

test "a crossing that was begun from a friend's link can be found again" {
  tab = open_tab("/?train=local&no=4077")
  tab.press_in(cell(0, 0), "enter")
  begun = whereabouts(tab)
  tab.click("Milk Train No. 4077")
  tab.click("Milk Train No. 1, not started")
  tab.click("Milk Train No. 1")
  expect tab.texts(css("section:first-of-type .ticket"))
    == ["1", "2", "3", "4", "5", "6", "7", "8", "4077"]
  tab.click("Milk Train No. 4077, started")
  expect begun.size == 1 and whereabouts(tab) == begun
}

test "an address that names no crossing opens the last one" {
  set_time_limit(120s)
  tab = open_tab("/?train=local&no=3")
  for wrong in [
    "/", "/?train=ghost&no=1", "/?train=local&no=0", "/?train=local&no=10000", "/?train=local&no=x",
  ] {
    tab.visit(wrong)
    expect tab.is_visible("Milk Train No. 3") and tab.address() == "/?train=local&no=3"
  }
}

test "another crossing resets the pen, and keeps Exact meanings on until a reload" {
  tab = open_tab("/")
  click_each(tab, ["Violinist", "Pencil", "Exact meanings"])
  click_each(tab, ["Milk Train No. 1", "Milk Train No. 2, not started"])
  expect picked(tab) == ["Detective"]
  expect tab.attribute(role(:button, "Pencil"), "aria-pressed") == "false"
  expect tab.count(css(".passenger li")) == 5 and tab.count(css(".passenger li small")) == 5
  tab.reload()
  expect tab.count(css(".passenger li")) == 5 and tab.count(css(".passenger li small")) == 0
}
