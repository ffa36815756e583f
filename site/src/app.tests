import test_tabs { css, open_tab }
import ./playing { draw, solve, star, whereabouts }
import ./pointing { Device }

with test_tabs

test "the first crossing has its stations, its bunks and its passengers" {
  tab = open_tab("/")
  expect tab.texts(css(".stations li")) == ["Ansk", "Brume", "Cray", "Dunlo", "Ember"]
  expect tab.texts(css(".compartment span")) == ["upper", "lower", "upper", "lower"]
  expect tab.texts(css(".compartment b")) == ["1", "2"]
  expect tab.texts(css(".sights li")) == ["funfair", "aqueduct", "forest", "volcano"]
  expect tab.count(css(".cell")) == 16
  expect tab.texts(css(".passenger strong")) == ["Detective", "Magician", "Nurse", "Violinist"]
}

test "each card has its own passenger's remarks" {
  tab = open_tab("/")
  tab.click("Violinist")
  expect tab.texts(css(".selected .quote")) == [
    "“I rode two legs, and felt every mile.”",
    "“I could hear the magician through the wall, level with my ear, shushing a rabbit.”",
  ]
  expect not tab.is_visible("My bar starts at Brume.")
  tab.click("Exact meanings")
  expect tab.is_visible("My bar starts at Brume.")
}

test "the README's example works as shown" {
  tab = open_tab("/")
  expect tab.address() == "/?train=local&no=1"
  tab.click("Magician")
  Device.mouse.drag(tab, (3, 1.5), (3, 3.5))
  expect whereabouts(tab) == ["Magician: lower 2, Brume to Ember"]
  expect tab.texts(css(".selected .kept .quote")) == [
    "“I only just caught the train at Brume.”",
    "“There was a brass 2 on my door.”",
    "“I rode three legs, and felt every mile.”",
  ]
  expect tab.texts(css(".selected .open .quote"))
    == ["“All told, I had two different people directly overhead.”"]
}

test "remarks are ticked or crossed as the bars decide them" {
  tab = open_tab("/")
  draw(tab, "Magician", 1, 1, 3)
  expect tab.texts(css(".kept .quote"))
    == ["“I only just caught the train at Brume.”", "“I rode three legs, and felt every mile.”"]
  expect tab.texts(css(".broken .quote")) == ["“There was a brass 2 on my door.”"]
}

test "the status line follows the game from the first bar to the last" {
  tab = open_tab("/")
  status = css(".standing p")
  expect tab.has_text(status, "Pick a passenger, then drag")
  draw(tab, "Violinist", 1, 0, 1)
  expect tab.texts(status) == ["1 of 4 drawn. Pick another passenger."]

  // This has the wrong door, nobody overhead, and no wall between the two of them.
  draw(tab, "Magician", 0, 1, 3)
  expect tab.texts(status) == ["2 of 4 drawn, but your bars contradict three remarks."]
  solve(tab)
  expect tab.texts(status) == [star]
}

test "the rules can be read, and keys don't reach the grid behind them" {
  tab = open_tab("/")
  draw(tab, "Nurse", 2, 0, 1)
  tab.click("How to play")
  expect tab.is_visible("Each passenger kept one bunk for one unbroken run of legs.")
  expect tab.has_text(css("dialog"), "Press a choice to strike it out")
  expect tab.has_text(css("dialog"), "“Draw from notes” draws everyone")
  expect tab.has_text(css("dialog"), "“Show notes”, on the picked passenger’s card")
  expect tab.has_text(css("dialog"), "Nudge reads your bars and notes")
  tab.press("e")
  tab.press("escape")
  expect whereabouts(tab) == ["Nurse: upper 2, Ansk to Cray"]
}

test "nothing that a restless player does breaks the page" {
  set_time_limit(120s)
  tab = open_tab("/")
  tab.set_frame_rate(2)
  tab.run_random_steps(80)
}
