// What the page does with a saved logbook that has been damaged.
import test_tabs { BrowserTab, css, open_blank_tab, open_tab, wait }
import ./playing { cell, draw, solve, star, struck, whereabouts }

with test_tabs

const apology = "Some of your saved progress couldn’t be read."
const nurse = "Nurse: upper 2, Ansk to Cray"

fn saved(tab: BrowserTab) -> Text { tab.stored(:local, "logbook") else panic("nothing is saved") }

fn open_with(logbook: Str, address: Str) -> BrowserTab {
  tab = open_blank_tab()
  tab.store(:local, "logbook", logbook)
  tab.visit(address)
  tab
}

test "a damaged entry costs only its own crossing, and the page says so until the next save" {
  tab = open_tab("/")
  solve(tab)
  tab.visit("/?train=local&no=2")
  tab.press_in(cell(0, 0), "enter")
  tab.store(:local, "logbook", saved(tab).replace(`2},"bars":[`, `2},"bars":[7,`))
  tab.reload()
  (was_told, grid) = (tab.is_visible(apology), whereabouts(tab))
  tab.visit("/?train=local&no=1")
  expect whereabouts(tab).size == 4 and tab.is_visible(star)
  expect was_told and grid == []

  tab.visit("/?train=local&no=2")
  tab.press_in(cell(0, 0), "enter")
  tab.reload()
  expect whereabouts(tab).size == 1 and not tab.is_visible(apology)
  tab.visit("/?train=local&no=1")
  expect tab.is_visible(star)
}

test "a logbook of junk starts afresh, with a word" {
  tab = open_with("junk", "/")
  expect tab.is_visible("Milk Train No. 1") and whereabouts(tab) == []
  expect tab.is_visible(apology)
  draw(tab, "Nurse", 2, 0, 1)
  tab.reload()
  expect whereabouts(tab) == [nurse] and not tab.is_visible(apology)
}

test "a first visit gets no apology" { expect not open_tab("/").is_visible(apology) }

test "the apology stays until it's dismissed, and then stays away, even if nothing can be saved" {
  tab = open_blank_tab()
  tab.store(:local, "logbook", "junk")
  tab.set_storage_full(each(false, true))
  tab.visit(each("/", "/?train=local&no=2"))
  wait(5m)
  expect tab.count(css(".toast"), showing: apology) == 1
  tab.click(css(".toast [aria-label='Dismiss']"))
  tab.press_in(cell(0, 0), "enter")
  expect whereabouts(tab).size == 1 and not tab.is_visible(apology)
}

test "damage while two tabs are open is reported once, and costs no other grid" {
  (first, second) = (open_tab("/?train=local&no=1"), open_tab("/?train=local&no=2"))
  draw(first, "Nurse", 2, 0, 1)
  is_heard = each(true, false)
  for _ in 0..2 {
    second.press_in(cell(0, 0), "enter")
    first.store(
      :local,
      "logbook",
      saved(first).replace(`2},"bars":[`, `2},"bars":[7,`),
      is_heard: is_heard,
    )
    first.press("n")
    first.press_in(cell(0, whereabouts(first).size), "enter")
    expect first.count(css(".toast"), showing: apology) == 1
  }

  expect whereabouts(first).size == 3 and whereabouts(second) == []
}

// The page saved this before there were notes.
const first_format = `{"last":{"service":"local","number":2},"entries":[`
  + `{"ticket":{"service":"local","number":1},"bars":[`
  + `{"bunk":{"compartment":1,"tier":1},"from":2,"to":4},`
  + `{"bunk":{"compartment":1,"tier":0},"from":1,"to":4},`
  + `{"bunk":{"compartment":1,"tier":1},"from":0,"to":2},`
  + `{"bunk":{"compartment":0,"tier":0},"from":0,"to":2}],`
  + `"marks":[],"had_help":false,"was_solved":true},`
  + `{"ticket":{"service":"local","number":2},"bars":[`
  + `{"bunk":{"compartment":0,"tier":1},"from":0,"to":2},null,null,null],"marks":[`
  + `{"passenger":1,"cell":{"bunk":{"compartment":0,"tier":0},"leg":1}},`
  + `{"passenger":1,"cell":{"bunk":{"compartment":0,"tier":0},"leg":2}}],`
  + `"had_help":false,"was_solved":false}]}`

test "a logbook from before there were notes opens whole, with blank notes and no apology" {
  tab = open_with(first_format, "/")
  for _ in 0..4 {
    expect struck(tab) == []
    tab.press("n")
  }

  expect tab.count(css(".bar")) == 1 and tab.count(css(".mark")) == 2
  expect not tab.is_visible(apology)
  tab.visit("/?train=local&no=1")
  expect tab.is_visible(star) and not tab.is_visible(apology)
}

// These are written out just as the page saves them, so that they pin its format too.
const last_opened = `{"service":"local","number":3}`
const nurses_bar = `{"bunk":{"compartment":1,"tier":1},"from":0,"to":2}`
const magicians_mark = `{"passenger":1,"cell":{"bunk":{"compartment":0,"tier":1},"leg":3}}`
const magicians_strike = `{"passenger":1,"choice":{"leaving":3}}`

fn starred(number: Int) -> Text {
  `{"ticket":{"service":"local","number":`
    + "{number}"
    + `},"bars":[null,null,`
    + nurses_bar
    + `,null],"marks":[`
    + magicians_mark
    + `],"strikes":[`
    + magicians_strike
    + `],"had_help":false,"was_solved":true}`
}

fn logbook_of(last: Str, entries: [Text]) -> Text {
  `{"version":2,"last":` + last + `,"entries":[` + entries.join(",") + `]}`
}

fn check_first_and_third(tab: BrowserTab) {
  tab.visit("/?train=local&no=1")
  expect not tab.is_visible(apology)
  expect tab.count(css(".bar")) == 1 and tab.count(css("#cell-0-3 .mark")) == 1
  tab.click("Magician")
  expect struck(tab) == ["left at Dunlo"]
  expect saved(tab).contains(starred(1)) and saved(tab).contains(starred(3))
}

// Each of these loses something. Some aren't JSON, and some are JSON that isn't a possible grid.
fn damaged_copies(entry: Str) -> List<Text> {
  [
    "null",
    "junk",
    entry[..entry.size / 2],
    entry[1..],
    entry.replace(`"bars"`, `"bars`),
    entry.replace(`"bars":[`, `"bars":}]}`),
    entry.replace("local", "ghost"),
    entry.replace("was_solved", "was_salved"),
    entry.replace("[{magicians_mark}]", "null"),
    entry.replace(`"to":2`, `"to":0`),
    entry.replace(`"to":2`, `"to":7`),
    entry.replace(`"leg":3`, `"leg":6`),
    entry.replace("strikes", "strokes"),
    entry.replace("leaving", "loafing"),
    entry.replace(`"leaving":3`, `"leaving":7`),
    entry.replace("[null", "[{nurses_bar}"),
  ]
}

test "however an entry is damaged, the others are kept through later saves, and it's said once" {
  set_time_limit(180s)
  copies = damaged_copies(starred(2))
  entries = [starred(1), copies[each(0..copies.size)], starred(3)]
  tab = open_with(logbook_of(last_opened, entries), "/")
  expect tab.is_visible("Milk Train No. 3") and tab.is_visible(apology)

  // Choosing a crossing saves the logbook.
  for button in ["Milk Train No. 3", "Milk Train No. 4, not started"] { tab.click(button) }
  check_first_and_third(tab)
}

test "whatever the record of the last crossing holds, nothing is lost and nothing is said" {
  set_time_limit(180s)
  last = each(last_opened, "7", "null", "", `{"service":"ghost","number":3}`, `{"service":"loc`)
  tab = open_with(logbook_of(last, [starred(1), starred(3)]), "/")
  expect tab.is_visible(if last == last_opened { "Milk Train No. 3" } else { "Milk Train No. 1" })
  expect not tab.is_visible(apology)
  check_first_and_third(tab)
}
