// What the page does with a saved logbook that has been damaged.
import test_tabs { BrowserTab, css, open_blank_tab, open_tab }
import ./playing { cell, draw, solve, whereabouts }

with test_tabs

const apology = "Some of your saved progress couldn’t be read."
const star = "★ Solved unaided. The berth list is whole again."
const nurse = "Nurse: upper 2, Ansk to Cray"

fn saved(tab: BrowserTab) -> Text { tab.stored(:local, "logbook") else panic("nothing is saved") }

fn open_with(logbook: Str, address: Str) -> BrowserTab {
  tab = open_blank_tab()
  tab.store(:local, "logbook", logbook)
  tab.visit(address)
  tab
}

test "a damaged entry costs only its own crossing, and the page says so until the next save" {
  tab = open_tab("/")
  solve(tab)
  tab.visit("/?train=local&no=2")
  tab.press_in(cell(0, 0), "enter")
  tab.store(:local, "logbook", saved(tab).replace(`2},"bars":[`, `2},"bars":[7,`))
  tab.reload()
  (was_told, grid) = (tab.is_visible(apology), whereabouts(tab))
  tab.visit("/?train=local&no=1")
  expect whereabouts(tab).size == 4 and tab.is_visible(star)
  expect was_told and grid == []

  tab.visit("/?train=local&no=2")
  tab.press_in(cell(0, 0), "enter")
  tab.reload()
  expect whereabouts(tab).size == 1 and not tab.is_visible(apology)
  tab.visit("/?train=local&no=1")
  expect tab.is_visible(star)
}

test "a logbook of junk starts afresh, with a word" {
  tab = open_with("junk", "/")
  expect tab.is_visible("Milk Train No. 1") and whereabouts(tab) == []
  expect tab.is_visible(apology)
  draw(tab, "Nurse", 2, 0, 1)
  tab.reload()
  expect whereabouts(tab) == [nurse] and not tab.is_visible(apology)
}

test "a first visit gets no apology" { expect not open_tab("/").is_visible(apology) }
