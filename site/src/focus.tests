import test_tabs { BoundingBox, BrowserTab, css, open_blank_tab, open_tab, role }
import ./measuring { berth_list_box, lies_within, window_box }
import ./playing { cell, draw, whereabouts }

with test_tabs

test "closing or following a hint gives the focus back" {
  tab = open_tab("/")
  tab.press_in(cell(0, 1), "h")
  tab.press_in("Close the hint", "enter")
  expect tab.is_focused("upper 1, Brume to Cray: empty")
  for button in ["Hint", "Talk me through it", "Draw that bar"] { tab.press_in(button, "enter") }
  expect whereabouts(tab) == ["Magician: lower 2, Brume to Ember"] and tab.is_focused("Hint")
}

type Closing = closed | followed | undone | cleared_elsewhere

test "wherever a hint was asked for, and however it closes, the focus goes back there" {
  set_time_limit(180s)
  closing = Closing.all[each(0..4)]
  (tab, other) = (open_tab("/"), open_tab("/"))
  how_to_play = role(:button, "How to play")
  for place in [cell(2, 3), "Hint", "Nurse", "Draw the nurse", "Exact meanings", how_to_play] {
    draw(tab, "Magician", 3, 1, 3)

    // The second press is made in the card, which is no place to go back to.
    tab.press_in(place, "h")
    tab.press("h")
    expect tab.is_focused(css(".guidance"))
    match closing {
      :closed => tab.press_in("Close the hint", "enter")
      :followed => tab.click("Draw that bar")
      :undone => tab.press("ctrl+z")
      :cleared_elsewhere => other.click("Clear the grid")
    }

    expect tab.count(css(".guidance")) == 0 and tab.is_focused(place)
    if closing != :cleared_elsewhere { tab.click("Clear the grid") }
  }
}

test "asking again from somewhere else makes that the place to go back to" {
  tab = open_tab("/")
  for place in ["Nurse", "Pencil"] { tab.press_in(place, "h") }
  tab.click("Close the hint")
  expect tab.is_focused("Pencil")
}

test "the grid's last cell gets the focus if its old place is disabled" {
  tab = open_tab("/")
  draw(tab, "Magician", 3, 1, 3)
  draw(tab, "Nurse", 2, 0, 1)
  draw(tab, "Violinist", 1, 0, 1)
  for button in ["Hint", "Talk me through it", "Draw that bar"] { tab.press_in(button, "enter") }
  expect tab.is_disabled("Hint") and tab.is_focused(cell(1, 1))
}

test "the grid gets the focus if its old place has gone with the crossing" {
  tab = open_tab("/")
  for button in ["Milk Train No. 1", "Milk Train No. 2, not started", "Hint"] { tab.click(button) }
  tab.back()
  expect tab.count(css(".guidance")) == 0 and tab.is_focused(cell(0, 0))
}

test "the grid gets the focus if nothing had it" {
  tab = open_tab("/")
  tab.press("h")
  tab.click("Close the hint")
  expect tab.is_focused(cell(0, 0))
}

test "a focus that's outside the card stays where it is" {
  tab = open_tab("/")
  tab.click("Hint")
  draw(tab, "Magician", 3, 1, 3)
  expect tab.count(css(".guidance")) == 0 and tab.is_focused(cell(3, 3))
}

// Presses the key until the focus is on `last`, and looks at where it is after each press.
fn walk(tab: BrowserTab, key: Str, last: Str, window: BoundingBox) {
  // The browser scrolls by whole pixels, so less than one may be lost at the top.
  room = BoundingBox { ..window, y: -0.99, height: window.height + 0.99 }
  for _ in 0..150 {
    tab.press(key)
    control = tab.bounding_box(css(":focus"))
    expect lies_within(control, room)
    expect not control.overlaps(berth_list_box(tab)) or tab.count(css(".berth-list :focus")) == 1
    if tab.is_focused(last) { return }
  }

  panic("the focus never reached {last}")
}

fn walk_up_and_down(tab: BrowserTab, window: BoundingBox) {
  last_card = css(".passenger:last-child .pick")
  tab.scroll_by(css("main"), 0.0, 9000.0)
  tab.focus(last_card)
  walk(tab, "shift+tab", role(:button, "How to play"), window)
  walk(tab, "tab", last_card, window)
}

test "Shift+Tab and Tab stay clear of the grid, from the last card to the header and back" {
  set_time_limit(180s)
  tab = open_tab("/?train=grand&no=37")
  width = each(800, 360)
  tab.resize(width, 800)
  walk_up_and_down(tab, window_box(width, 800))
}

// The grid is tallest in a high window that's just wide enough for its larger letters. At 576 px
// high it leaves the least room, and any lower it scrolls away with the rest.
test "a hint, and every control that Tab reaches, is clear of a grid of any height" {
  set_time_limit(180s)
  (service, width, height) = each(
    ("grand", 641, 1400),
    ("grand", 641, 576),
    ("grand", 897, 600),
    ("local", 360, 640),
    ("local", 844, 390),
  )
  tab = open_blank_tab()
  tab.add_touch_screen()
  tab.visit("/?train={service}&no=1")
  tab.resize(width, height)
  tab.click("Exact meanings")
  tab.press("h")
  expect not tab.bounding_box(css(".guidance")).overlaps(berth_list_box(tab))
  walk_up_and_down(tab, window_box(width, height))
}
