import test_tabs { css, open_tab }
import ../playing { cell, draw }

with test_tabs

test "the carriage holds those who are drawn on the leg that's pointed at" {
  tab = open_tab("/")
  draw(tab, "Nurse", 0, 0, 1)
  draw(tab, "Magician", 3, 1, 3)
  tab.hover(cell(1, 2))
  expect tab.is_visible("Your list, from Cray to Dunlo")
  expect tab.texts(css(".sleeper")) == ["Magician"]

  tab.hover(cell(1, 1))
  nurse = tab.bounding_box(css(".sleeper[data-passenger=nurse]"))
  magician = tab.bounding_box(css(".sleeper[data-passenger=magician]"))
  expect nurse.x + nurse.width < magician.x and nurse.y + nurse.height / 2.0 < magician.y
}
