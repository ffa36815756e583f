import test_tabs { css, open_tab }
import ./playing { cell, draw, whereabouts }

with test_tabs

test "bars and pencil marks are still there after a reload" {
  tab = open_tab("/")
  draw(tab, "Nurse", 2, 0, 1)
  tab.click("Magician")
  tab.click("Pencil")
  tab.press_in(cell(0, 3), "enter")
  tab.reload()
  expect whereabouts(tab) == ["Nurse: upper 2, Ansk to Cray"]
  expect tab.texts(css("#cell-0-3 .mark")) == ["M"]
}

test "two tabs share a grid, and neither can undo the other's work" {
  (first, second) = (open_tab("/"), open_tab("/"))
  draw(first, "Nurse", 2, 0, 1)
  draw(second, "Magician", 3, 1, 3)
  expect whereabouts(first) == ["Magician: lower 2, Brume to Ember", "Nurse: upper 2, Ansk to Cray"]
  expect first.is_disabled("Undo")
}

test "the game can be played when nothing can be saved" {
  tab = open_tab("/")
  tab.set_storage_full(true)
  draw(tab, "Nurse", 2, 0, 1)
  expect whereabouts(tab) == ["Nurse: upper 2, Ansk to Cray"]
}
