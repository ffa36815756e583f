// Steps that the page's tests share. Most of them play the first crossing, whose answer is:
//
//              Ansk      Brume      Cray      Dunlo      Ember
//   0 upper 1
//   1 lower 1  [ violinist          ]
//   2 upper 2  [ nurse              ][ detective         ]
//   3 lower 2             [ magician                     ]
import test_tabs { BrowserTab, css, open_tab }
import ./rules/board { Board }
import ./rules/stay { Passenger, Stay }
import ./story/crossing { Crossing }
import ./story/names

// What the status line says of a solved crossing.
pub const star = "★ Solved unaided. The berth list is whole again."
pub const no_star = "Solved. The berth list is whole again."

pub fn cell(row: Int, leg: Int) -> Text { css("#cell-{row}-{leg}") }

// Draws by the keyboard, which needs no layout.
pub fn draw(tab: BrowserTab, who: Str, row: Int, first_leg: Int, last_leg: Int) {
  tab.click(who)
  tab.press_in(cell(row, first_leg), "enter")
  tab.press_in(cell(row, last_leg), "enter")
}

pub fn draw_stay(tab: BrowserTab, played: Crossing, passenger: Passenger, stay: Stay) {
  row = played.train().bunks().find(stay.bunk) else panic("the train has no such bunk")
  draw(tab, played.cast[passenger].title, row, stay.from, stay.to - 1)
}

// Opens any crossing by its link, and draws these bars on it.
pub fn open_game(played: Crossing, drawn: Board) -> BrowserTab {
  tab = open_tab("/?train={played.ticket.service.name}&no={played.ticket.number}")
  for passenger, bar in drawn.bars {
    if bar is some(stay) { draw_stay(tab, played, passenger, stay) }
  }

  tab
}

pub fn solve(tab: BrowserTab) {
  draw(tab, "Violinist", 1, 0, 1)
  draw(tab, "Nurse", 2, 0, 1)
  draw(tab, "Detective", 2, 2, 3)
  draw(tab, "Magician", 3, 1, 3)
}

// What the cards say of those who have been drawn.
pub fn whereabouts(tab: BrowserTab) -> List<Text> {
  people = tab.texts(css(".passenger strong"))
  var found = List<Text>()
  for index, place in tab.texts(css(".whereabouts")) {
    if place != "not drawn yet" { found.push("{people[index]}: {place}") }
  }

  found
}

pub fn picked(tab: BrowserTab) -> List<Text> { tab.texts(css(".passenger.selected strong")) }

// The lines on the card of a hint or a nudge, from its heading down. It's empty if none is open.
pub fn card(tab: BrowserTab) -> List<Text> { tab.texts(css(".guidance h2, .guidance p")) }

pub fn click_each(tab: BrowserTab, buttons: [Str]) {
  for button in buttons { tab.click(button) }
}

// Leaves just this stay in someone's notes.
pub fn settle(tab: BrowserTab, who: Str, bunk: Str, from: Str, to: Str) {
  tab.click(who)
  for kept in [bunk, "boarding at {from}", "leaving at {to}"] { tab.click("Keep only {kept}") }
}

// Leaves just their true stay in everyone's notes.
pub fn settle_everyone(tab: BrowserTab, played: Crossing) {
  for passenger, stay in played.puzzle.journey {
    (from, to) = (played.stations[stay.from], played.stations[stay.to])
    settle(tab, played.cast[passenger].title, names.bunk(played, stay.bunk), from, to)
  }
}

// What shows as struck out in the picked passenger's notes, as in "upper 1" or "left at Cray".
pub fn struck(tab: BrowserTab) -> List<Text> {
  pressed = ".choice[aria-pressed='true']"
  tab.texts(css("[aria-label='Bunks'] {pressed}"))
    + tab.texts(css("[aria-label='Boarded at'] {pressed}")).map(name => "boarded at {name}")
    + tab.texts(css("[aria-label='Left at'] {pressed}")).map(name => "left at {name}")
}
