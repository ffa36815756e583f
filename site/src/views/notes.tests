import test_tabs { BrowserTab, css, open_blank_tab, open_tab, role, wait }
import ../measuring { is_in_the_clear, window_box }
import ../playing { click_each, draw, solve, star, struck, whereabouts }

with test_tabs

test "the notes offer every bunk, and every station where a stay can begin or end" {
  tab = open_tab("/")
  tab.click("Magician")
  expect tab.is_visible("Notes on the magician")
  expect tab.texts(css("[aria-label='Bunks'] .choice"))
    == ["upper 1", "upper 2", "lower 1", "lower 2"]
  expect tab.texts(css("[aria-label='Boarded at'] .choice")) == ["Ansk", "Brume", "Cray", "Dunlo"]
  expect tab.texts(css("[aria-label='Left at'] .choice")) == ["Brume", "Cray", "Dunlo", "Ember"]
}

test "each action is one Undo, and notes are saved, start a crossing and refuse no bar" {
  tab = open_tab("/")
  click_each(tab, ["Magician", "Strike out compartment 1", "Keep only boarding at Brume"])
  noted: List<Text> = [
    "upper 1", "lower 1", "boarded at Ansk", "boarded at Cray", "boarded at Dunlo",
  ]
  for other in ["Detective", "Nurse", "Violinist"] {
    tab.click(other)
    expect struck(tab) == []
  }

  // These change nothing the second time, so there's nothing more to undo.
  click_each(tab, ["Magician", "Strike out compartment 1", "Keep only boarding at Brume"])
  expect struck(tab) == noted
  tab.click("Undo")
  expect struck(tab) == ["upper 1", "lower 1"]
  tab.click("Redo")
  tab.reload()
  click_each(tab, ["Milk Train No. 1", "Milk Train No. 1, started", "Magician"])
  expect struck(tab) == noted
  draw(tab, "Magician", 0, 0, 1)
  expect whereabouts(tab) == ["Magician: upper 1, Ansk to Cray"]
}

test "the keyboard strikes out a choice, restores it, keeps only it, and strikes out a height" {
  tab = open_tab("/")
  tab.press_in("Strike out the lower bunks", "enter")
  expect struck(tab) == ["lower 1", "lower 2"]
  for key in ["tab", "space"] { tab.press(key) }
  expect struck(tab) == ["lower 2"]
  tab.press("enter")
  expect struck(tab) == ["lower 1", "lower 2"]
  for key in ["tab", "enter"] { tab.press(key) }
  expect struck(tab) == ["upper 1", "upper 2", "lower 2"]
}

test "notes are put away under a bar, and Erase and Clear treat them as marks" {
  tab = open_tab("/")
  tab.click("Strike out leaving at Cray")
  draw(tab, "Detective", 0, 0, 1)
  expect struck(tab) == [] and tab.is_disabled("Strike out upper 1")
  expect tab.is_visible("Put away while drawn.")
  tab.click("Erase the detective")
  expect struck(tab) == ["left at Cray"]
  tab.click(each("Erase the detective", "Clear the grid"))
  expect struck(tab) == [] and tab.is_disabled("Clear the grid")
  tab.click("Undo")
  expect struck(tab) == ["left at Cray"]
}

test "two tabs share their notes, and neither can undo the other's" {
  (first, second) = (open_tab("/"), open_tab("/"))
  first.click("Strike out upper 1")
  second.click("Strike out boarding at Ansk")
  expect struck(first) == ["upper 1", "boarded at Ansk"] and struck(second) == struck(first)
  expect first.is_disabled("Undo")
}

test "notes, right or wrong, change no tick or cross and cost no star" {
  tab = open_tab("/")
  click_each(tab, [
    "Keep only upper 2",
    "Magician",
    "Keep only upper 1",
    "Strike out boarding at Brume",
  ])
  expect tab.count(css(".kept, .broken")) == 0
  solve(tab)
  expect tab.is_visible(star)
}

test "the notes go with their crossing, from the largest train to the smallest" {
  set_time_limit(120s)
  tab = open_tab("/?train=grand&no=37")
  click_each(tab, ["Violinist", "Strike out leaving at Haven", "Grand Continental No. 37"])
  tab.click("Milk Train No. 1, not started")
  expect tab.count(css(".choice")) == 12 and struck(tab) == []
  tab.back()
  tab.click("Violinist")
  expect struck(tab) == ["left at Haven"]
}

test "a passenger's card sums up their notes, except while they're put away" {
  tab = open_tab("/")
  click_each(tab, ["Magician", "Strike out compartment 1", "Keep only boarding at Brume"])
  expect tab.texts(css(".selected .noted")) == ["Notes: was in compartment 2 and boarded at Brume."]
  expect tab.count(css(".noted")) == 1
  tab.click("Keep only leaving at Brume")
  expect tab.texts(css(".noted")) == ["Notes: no stay is left."]
  draw(tab, "Magician", 0, 0, 1)
  expect tab.count(css(".noted")) == 0
}

test "beside the notes are the remarks by or about their passenger, with ticks and crosses" {
  tab = open_tab("/")
  tab.click("Magician")
  expect tab.texts(css(".notes .remark p")) == [
    "Magician: “I only just caught the train at Brume.”",
    "Magician: “All told, I had two different people directly overhead.”",
    "Magician: “There was a brass 2 on my door.”",
    "Magician: “I rode three legs, and felt every mile.”",
    "Violinist: “I could hear the magician through the wall, level with my ear, shushing a rabbit.”",
  ]
  draw(tab, "Magician", 1, 1, 3)
  expect [1, 2, 3].map(line => tab.name_of(css(".notes .remark:nth-of-type({line}) .verdict")))
    == ["Fits your bars", "Still open", "Contradicts your bars"]
  tab.click("Exact meanings")
  expect tab.texts(css(".notes .remark small"))[0] == "My bar starts at Brume."
}

test "every choice is 32 px each way and can be read and tapped, with no sideways scrolling" {
  set_time_limit(180s)
  tab = open_blank_tab()
  if each(true, false) { tab.add_touch_screen() }
  tab.visit("/?train=grand&no=37")
  for width in [1920, 1280, 1024, 897, 896, 520, 360] {
    tab.resize(width, 740)
    expect not tab.overflows_horizontally(css("html"))
    panel = tab.bounding_box(css(".notes .lists"))
    for box in tab.bounding_boxes(css(".notes .lists button")) {
      expect box.width >= 32.0 and box.height >= 32.0
      expect box.x + box.width <= panel.x + panel.width + 0.5
    }

    (header, button) = (tab.bounding_box(css(".notes header")), tab.bounding_box("Draw from notes"))
    expect button.width >= 32.0 and button.height >= 32.0
    expect button.x + button.width <= header.x + header.width + 0.5
    expect not tab.overflows_horizontally("Draw from notes")
  }

  stops = ["Arden", "Belva", "Calix", "Dovra", "Elsk", "Falk", "Grava", "Haven"]
  choices = tab.texts(css(".bunks .choice"))
    + stops[..7].map(name => "boarding at {name}")
    + stops[1..].map(name => "leaving at {name}")
  for name in choices {
    expect not tab.overflows_horizontally("Strike out {name}")
    tab.tap("Strike out {name}")
  }

  expect struck(tab).size == 23
}

test "Show notes brings the lists into view from a card far down, ready to draw from" {
  set_time_limit(180s)
  tab = open_blank_tab()
  if each(true, false) { tab.add_touch_screen() }
  width = each(1280, 360)
  tab.resize(width, 800)
  tab.visit("/?train=grand&no=37")
  tab.scroll_by(css(".berth-list"), 0.0, 1100.0)
  tab.click("Judge")
  window = window_box(width, 800)
  expect not is_in_the_clear(tab, css(".lists"), window)
  tab.click("Show notes")
  expect tab.is_visible("Notes on the judge")
  expect is_in_the_clear(tab, css(".lists"), window)
    and is_in_the_clear(tab, "Draw from notes", window)

  // A choice may now be where Show notes was, and an instant tap there is dropped as a double tap.
  wait(1s)
  for kept in ["middle 2", "boarding at Arden", "leaving at Dovra"] { tab.tap("Keep only {kept}") }
  tab.tap("Draw from notes")
  expect whereabouts(tab) == ["Judge: middle 2, Arden to Dovra"]
  expect not tab.overflows_horizontally(css("html"))
}

test "Show notes is 32 px each way, and stops clear of a grid of any height" {
  set_time_limit(180s)
  tab = open_tab(each("/", "/?train=grand&no=37"))
  tab.click("Violinist")
  for (width, height) in [(360, 640), (740, 360), (896, 1400), (897, 600), (1920, 1080)] {
    tab.resize(width, height)
    (button, card) = (tab.bounding_box("Show notes"), tab.bounding_box(css(".passenger.selected")))
    expect button.width >= 32.0 and button.height >= 32.0
    expect button.x + button.width <= card.x + card.width
    tab.scroll_by(css(".berth-list"), 0.0, 5000.0)
    tab.press_in("Show notes", "enter")
    expect is_in_the_clear(tab, css(".notes header"), window_box(width, height))
    expect is_in_the_clear(tab, css(".bunks"), window_box(width, height))
    expect not tab.overflows_horizontally(css("html"))
  }
}

test "only the picked card has Show notes, which takes the focus to them" {
  tab = open_tab("/")
  tab.click("Nurse")
  expect tab.count(css(".show")) == 1 and tab.texts(css(".selected .show")) == ["Show notes"]
  tab.press_in("Show notes", "enter")
  tab.press("h")
  tab.click("Close the hint")
  expect tab.is_focused(css("#notes"))
  tab.press("tab")
  expect tab.is_focused(role(:button, "Strike out compartment 1"))
}
