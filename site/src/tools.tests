import test_tabs { css, open_tab }
import ./playing { cell, click_each, draw, picked, struck, whereabouts }
import ./pointing { Device, along }

with test_tabs

test "erasing and clearing can be undone and redone" {
  tab = open_tab("/")
  expect tab.is_disabled("Undo") and tab.is_disabled("Erase the detective")
  draw(tab, "Detective", 0, 0, 0)
  draw(tab, "Nurse", 1, 3, 3)
  tab.click("Erase the nurse")
  expect whereabouts(tab) == ["Detective: upper 1, Ansk to Brume"]
  tab.click("Clear the grid")
  expect whereabouts(tab) == []
  tab.click("Undo")
  tab.press("ctrl+z")
  expect whereabouts(tab).size == 2
  tab.click("Redo")
  expect whereabouts(tab) == ["Detective: upper 1, Ansk to Brume"]
}

test "a whole drag is one step, and Escape drops one that's under way" {
  tab = open_tab("/")
  Device.mouse.drag(tab, (0, 0.5), (0, 3.5))
  Device.mouse.go_down(tab, along(tab, 2, 0.5))
  tab.press("escape")
  Device.mouse.move(tab, along(tab, 2, 2.5))
  Device.mouse.come_up(tab)
  expect whereabouts(tab) == ["Detective: upper 1, Ansk to Ember"]
  tab.click("Undo")
  expect whereabouts(tab) == [] and tab.is_disabled("Undo")
}

test "the pencil marks a rectangle, and unmarks one that starts on a mark" {
  tab = open_tab("/")
  tab.click("Draw the nurse")
  tab.click("Pencil")
  Device.mouse.drag(tab, (2, 2.5), (1, 0.5))
  expect tab.texts(css(".mark")) == ["N", "N", "N", "N", "N", "N"]
  Device.mouse.drag(tab, (1, 0.5), (1, 3.5))
  expect tab.count(css(".mark")) == 3 and whereabouts(tab) == []
  expect tab.name_of(cell(2, 0)) == "upper 2, Ansk to Brume: maybe the nurse"
}

test "marks are put away while their passenger has a bar" {
  tab = open_tab("/")
  tab.focus(cell(0, 0))
  for key in ["p", "enter", "n", "enter", "p"] { tab.press(key) }
  draw(tab, "Magician", 3, 0, 1)
  expect tab.texts(css(".mark")) == ["D"]
  tab.press("e")
  expect tab.texts(css(".mark")) == ["D", "M"]
  tab.press("e")
  expect tab.texts(css(".mark")) == ["D"]
}

test "the pencil leaves marks that are put away alone, and says why" {
  tab = open_tab("/")
  tab.focus(cell(0, 0))
  for key in ["p", "enter", "p"] { tab.press(key) }
  draw(tab, "Detective", 3, 0, 1)
  tab.focus(cell(0, 0))
  for key in ["p", "enter", "right", "enter"] { tab.press(key) }
  status = tab.texts(css(".standing p"))

  tab.press("e")
  expect tab.texts(css("#cell-0-0 .mark")) == ["D"] and tab.count(css(".mark")) == 1
  expect status == ["Pencil: the detective has a bar. Erase it first, or pick someone else."]
  expect tab.is_visible("Pencil: mark the cells where the detective might have been.")
}

test "N goes round from the last passenger to the first, and marks are in the order of the cards" {
  tab = open_tab("/")
  tab.click("Violinist")
  tab.press("n")
  expect picked(tab) == ["Detective"]
  tab.click("Pencil")
  for who in ["Violinist", "Detective", "Nurse"] {
    tab.click(who)
    tab.press_in(cell(0, 0), "enter")
  }

  expect tab.texts(css("#cell-0-0 .mark")) == ["D", "N", "V"]
  expect tab.name_of(cell(0, 0))
    == "upper 1, Ansk to Brume: maybe the detective, the nurse or the violinist"
}

test "the pencil changes no notes, and on a bar it only picks that passenger" {
  tab = open_tab("/")
  click_each(tab, ["Magician", "Strike out upper 1", "Pencil"])
  tab.press_in(cell(0, 0), "enter")
  expect tab.texts(css("#cell-0-0 .mark")) == ["M"] and struck(tab) == ["upper 1"]
  tab.press("enter")
  expect tab.count(css(".mark")) == 0 and struck(tab) == ["upper 1"]

  tab.click("Pencil")
  draw(tab, "Nurse", 2, 0, 1)
  click_each(tab, ["Magician", "Pencil"])
  tab.press_in(cell(2, 0), "enter")
  expect picked(tab) == ["Nurse"] and whereabouts(tab) == ["Nurse: upper 2, Ansk to Cray"]
  expect tab.count(css(".mark")) == 0
}
