import random { Rng }
import test_tabs { BrowserTab, css, open_tab }
import ./playing { cell, draw, struck, whereabouts }

with test_tabs

test "bars and pencil marks are still there after a reload" {
  tab = open_tab("/")
  draw(tab, "Nurse", 2, 0, 1)
  tab.click("Magician")
  tab.click("Pencil")
  tab.press_in(cell(0, 3), "enter")
  tab.reload()
  expect whereabouts(tab) == ["Nurse: upper 2, Ansk to Cray"]
  expect tab.texts(css("#cell-0-3 .mark")) == ["M"]
}

test "two tabs share a grid, and neither can undo the other's work" {
  (first, second) = (open_tab("/"), open_tab("/"))
  draw(first, "Nurse", 2, 0, 1)
  draw(second, "Magician", 3, 1, 3)
  expect whereabouts(first) == ["Magician: lower 2, Brume to Ember", "Nurse: upper 2, Ansk to Cray"]
  expect first.is_disabled("Undo")
}

test "a cleared grid can still be brought back after a link is opened in another tab" {
  tab = open_tab("/")
  draw(tab, "Nurse", 2, 0, 1)
  tab.click("Clear the grid")
  _ = open_tab("/?train=local&no=2")
  tab.press("ctrl+z")
  expect whereabouts(tab) == ["Nurse: upper 2, Ansk to Cray"]
}

test "choosing the crossing that's already open keeps its hint and its Undo" {
  tab = open_tab("/?train=local&no=1&from=a-friend")
  draw(tab, "Nurse", 2, 0, 1)
  tab.click("Hint")
  tab.click("Milk Train No. 1")
  tab.click("Milk Train No. 1, started")
  expect tab.is_enabled("Undo") and tab.count(css(".guidance")) == 1
}

test "the game can be played when nothing can be saved" {
  tab = open_tab("/")
  tab.set_storage_full(true)
  draw(tab, "Nurse", 2, 0, 1)
  expect whereabouts(tab) == ["Nurse: upper 2, Ansk to Cray"]
}

// A tab, with the grid that it should show, and those that its Undo and Redo should lead to.
data Player {
  tab: BrowserTab,
  number: Int = 1,
  grid: List<Text> = [],
  past: List<List<Text>> = [],
  future: List<List<Text>> = [],
}

type Move = draw | clear | undo | redo | hint | choose

fn Player.make(edit self, move: Move, edit rng: Rng) {
  match move {
    :draw | :clear => {
      if move == :clear and not @grid.is_empty() {
        @tab.click("Clear the grid")
      } else {
        @tab.press("n")
        @tab.press_in(cell(rng.below(4), rng.below(4)), "enter")
      }

      if whereabouts(@tab) == @grid { return }
      @past.push(replace(edit @grid, whereabouts(@tab)))
      @future = []
    }
    :undo => {
      @tab.press("ctrl+z")
      if @past.pop() is some(earlier) { @future.push(replace(edit @grid, earlier)) }
    }
    :redo => {
      @tab.press("ctrl+shift+z")
      if @future.pop() is some(later) { @past.push(replace(edit @grid, later)) }
    }
    :hint => @tab.press("h")
    :choose => {
      number = rng.between(1, 2)
      @tab.click("Milk Train No. {@number}")
      @tab.click(css(".ticket[href='?train=local&no={number}']"))
      if number != @number { self = Player { tab: @tab, number, grid: whereabouts(@tab) } }
    }
  }
}

test "a tab can undo all its work, until it leaves the crossing or another tab changes its grid" {
  set_time_limit(120s)
  var rng = random.new(each(0..6))
  var players =
    List.filled_by(2, index => Player { tab: open_tab("/?train=local&no=1&tab={index}") })
  for _ in 0..50 {
    (mover, move) = (rng.below(2), Move.all[rng.below(Move.all.size)])
    players[mover].make(move, edit rng)
    (active, idle) = (copy players[mover], copy players[1 - mover])
    if idle.number == active.number and idle.grid != active.grid {
      players[1 - mover] = Player { tab: idle.tab, number: idle.number, grid: active.grid }
    }

    for player in players {
      expect whereabouts(player.tab) == player.grid
      expect player.tab.is_disabled("Undo") == player.past.is_empty()
      expect player.tab.is_disabled("Redo") == player.future.is_empty()
    }
  }
}

test "Undo takes back the last 1,000 changes, and no more" {
  set_time_limit(180s)
  tab = open_tab("/")
  draw(tab, "Nurse", 2, 0, 1)
  tab.click("Magician")
  tab.focus("Strike out upper 1")
  for _ in 0..1000 { tab.press("enter") }
  for _ in 0..999 { tab.press("ctrl+z") }
  expect tab.is_enabled("Undo") and struck(tab) == ["upper 1"]
  tab.click("Undo")
  expect tab.is_disabled("Undo") and whereabouts(tab) == ["Nurse: upper 2, Ansk to Cray"]
}
