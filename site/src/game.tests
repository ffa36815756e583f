import test_tabs { css, open_tab }
import ./playing { cell, draw, whereabouts }

with test_tabs

test "bars and pencil marks are still there after a reload" {
  tab = open_tab("/")
  draw(tab, "Nurse", 2, 0, 1)
  tab.click("Magician")
  tab.click("Pencil")
  tab.press_in(cell(0, 3), "enter")
  tab.reload()
  expect whereabouts(tab) == ["Nurse: upper 2, Ansk to Cray"]
  expect tab.texts(css("#cell-0-3 .mark")) == ["M"]
}

test "two tabs share a grid, and neither can undo the other's work" {
  (first, second) = (open_tab("/"), open_tab("/"))
  draw(first, "Nurse", 2, 0, 1)
  draw(second, "Magician", 3, 1, 3)
  expect whereabouts(first) == ["Magician: lower 2, Brume to Ember", "Nurse: upper 2, Ansk to Cray"]
  expect first.is_disabled("Undo")
}

test "a cleared grid can still be brought back after a link is opened in another tab" {
  tab = open_tab("/")
  draw(tab, "Nurse", 2, 0, 1)
  tab.click("Clear the grid")
  _ = open_tab("/?train=local&no=2")
  tab.press("ctrl+z")
  expect whereabouts(tab) == ["Nurse: upper 2, Ansk to Cray"]
}

test "choosing the crossing that's already open keeps its hint and its Undo" {
  tab = open_tab("/?train=local&no=1&from=a-friend")
  draw(tab, "Nurse", 2, 0, 1)
  tab.click("Hint")
  tab.click("Milk Train No. 1")
  tab.click("Milk Train No. 1, started")
  expect tab.is_enabled("Undo") and tab.count(css(".hint")) == 1
}

test "the game can be played when nothing can be saved" {
  tab = open_tab("/")
  tab.set_storage_full(true)
  draw(tab, "Nurse", 2, 0, 1)
  expect whereabouts(tab) == ["Nurse: upper 2, Ansk to Cray"]
}
