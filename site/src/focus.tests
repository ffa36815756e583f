import test_tabs { open_tab }
import ./playing { cell, whereabouts }

with test_tabs

test "closing or following a hint gives the focus back" {
  tab = open_tab("/")
  tab.press_in(cell(0, 1), "h")
  tab.press_in("Close the hint", "enter")
  expect tab.is_focused("upper 1, Brume to Cray: empty")
  for button in ["Hint", "Talk me through it", "Draw that bar"] { tab.press_in(button, "enter") }
  expect whereabouts(tab) == ["Magician: lower 2, Brume to Ember"] and tab.is_focused("Hint")
}
