import test_tabs { css, open_tab, role, wait }
import ../playing { click_each, draw, no_star, solve, star, whereabouts }

with test_tabs

const sleepers = ".film .sleeper"

test "solving the puzzle plays the night, and earns a star" {
  set_time_limit(120s)
  tab = open_tab("/")
  tab.set_frame_rate(5)
  solve(tab)
  wait(2s)
  expect tab.texts(css(".caption")) == ["Ansk! The nurse and the violinist board."]
  expect tab.count(css(".traveler")) == 2 and tab.count(css(sleepers)) == 0
  wait(13s)
  expect tab.texts(css(sleepers)) == ["Magician", "Nurse", "Violinist"]
  wait(8s)
  expect tab.texts(css(sleepers)) == ["Detective", "Magician"]
  expect tab.texts(css(".caption")) == ["Detective: “I boarded just as the violinist left.”"]
  wait(15s)
  expect tab.texts(css(".caption")) == ["Ember! The detective and the magician get off."]

  tab.click("Replay")
  tab.click("Pause")
  wait(10s)
  expect tab.has_text(css(".caption"), "Ansk!")

  tab.click(css("dialog a", text: "Next crossing"))
  expect not tab.is_visible(role(:dialog))
  tab.click("Milk Train No. 2")
  expect tab.is_visible("Milk Train No. 1, solved unaided")
}

test "giving up asks first, shows the hidden journey and leaves the player's bars alone" {
  tab = open_tab("/")
  draw(tab, "Nurse", 0, 3, 3)
  tab.click("Solution")
  tab.click("Keep thinking")
  expect tab.count(css(".film")) == 0

  tab.click("Solution")
  tab.click("Show me")
  tab.type("Time", "6000")
  expect tab.texts(css(sleepers)) == ["Nurse", "Violinist"] and tab.is_visible("Play")
  expect tab.name_of(css(".film .bar[data-passenger=nurse]")) == "Nurse: upper 2, Ansk to Cray"
  tab.click("Close")
  expect whereabouts(tab) == ["Nurse: upper 1, Dunlo to Ember"]
}

test "the platform's sign and the line on the grid both show where the train is" {
  tab = open_tab("/")
  tab.set_reduced_motion(true)
  tab.click("Solution")
  tab.click("Show me")
  expect tab.is_visible("Play")
  tab.type("Time", "17000")
  expect tab.has_text(css(".picture"), "Cray")
  (grid, line) = (tab.bounding_box(css(".grid.solution")), tab.bounding_box(css(".playhead")))
  expect (line.x - grid.x - grid.width / 2.0).abs() < 3.0
}

test "a hint or a look at the solution costs the star" {
  tab = open_tab("/")
  for button in each("Hint", "Solution,Show me,Close").split(',') { tab.click(button) }
  solve(tab)
  tab.reload()
  wait(2s)
  expect tab.count(css(".film")) == 0
  tab.click("Milk Train No. 1")
  expect tab.is_visible("Milk Train No. 1, solved with help")
}

test "going Back never gives another crossing away" {
  tab = open_tab("/")
  tab.click("Milk Train No. 1")
  tab.click("Milk Train No. 2, not started")
  tab.click("Solution")
  if each(true, false) { tab.click("Show me") }
  tab.back()
  expect tab.is_visible("Milk Train No. 1") and not tab.is_visible(role(:dialog))
}

test "a second solve plays the film again, and help after the first leaves the star" {
  tab = open_tab("/")
  tab.set_frame_rate(2)
  solve(tab)
  wait(1s)
  click_each(tab, ["Close", "Clear the grid", "Hint", "Talk me through it", "Draw that bar"])
  draw(tab, "Violinist", 1, 0, 1)
  draw(tab, "Nurse", 2, 0, 1)
  expect tab.count(css(".film")) == 0
  draw(tab, "Detective", 2, 2, 3)
  wait(1s)
  expect tab.count(css(".film")) == 1
  tab.click("Close")
  expect tab.is_visible(star)
}

test "the film and the page both offer the next crossing, except after a train's last" {
  (number, links) = each((9998, 1), (9999, 0))
  tab = open_tab("/?train=local&no={number}")
  tab.set_frame_rate(2)
  for _ in 0..4 {
    click_each(tab, ["Hint", "Talk me through it", "Draw that bar"])
  }

  wait(1s)
  expect tab.count(css(".film")) == 1 and tab.count(css("dialog a", text: "Next crossing")) == links
  tab.click("Close")
  expect tab.is_visible(no_star) and tab.count(css("a", text: "Next crossing")) == links
}
