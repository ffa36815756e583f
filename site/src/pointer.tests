// What a mouse or a finger draws. That the grid stays still meanwhile is in layout.tests.
import test_tabs { BrowserTab, css, open_tab, wait }
import ./playing { cell, draw, picked, whereabouts }
import ./pointing { Device, along, corner }

with test_tabs

test "a drag draws a bar over just the cells that it crossed" {
  tab = open_tab("/")
  tab.click("Magician")
  Device.mouse.drag(tab, (2, 1.5), (3, 2.5))
  expect whereabouts(tab) == ["Magician: upper 2, Brume to Dunlo"]
  (bar, first) = (tab.bounding_box(css(".bar")), tab.bounding_box(cell(2, 1)))
  expect 0.0 < bar.x - first.x < 4.0 and 0.0 < bar.y - first.y < 4.0
  expect 0.0 < 2.0 * first.width - bar.width < 8.0
}

test "a drag finds its cells on a grid that has more rows than legs" {
  set_time_limit(120s)
  tab = open_tab("/?train=grand&no=1")
  Device.mouse.go_down(tab, corner(tab, 7, 2).plus(10.0, 10.0))
  Device.mouse.move(tab, corner(tab, 7, 5).plus(10.0, 10.0))
  Device.mouse.come_up(tab)
  expect whereabouts(tab) == ["Astronomer: middle 3, Corvo to Galt"]
}

test "a bar can be resized and carried, whoever was selected" {
  tab = open_tab("/")
  Device.mouse.drag(tab, (0, 0.5), (0, 1.5))
  tab.click("Nurse")
  Device.mouse.drag(tab, (0, 1.9), (0, 2.5))
  expect whereabouts(tab) == ["Detective: upper 1, Ansk to Dunlo"]
  Device.mouse.drag(tab, (0, 1.5), (3, 2.5))
  expect whereabouts(tab) == ["Detective: lower 2, Brume to Ember"]
}

test "two taps draw a bar, and an interrupted touch leaves it alone" {
  tab = open_tab("/")
  for legs in [0.5, 2.5] { Device.finger.stroke(tab, along(tab, 1, legs), []) }
  Device.finger.go_down(tab, along(tab, 3, 0.1))
  expect whereabouts(tab) == ["Detective: lower 2, Ansk to Brume"]
  tab.cancel_touch()
  expect whereabouts(tab) == ["Detective: lower 1, Ansk to Dunlo"]
}

test "with two fingers down, only the later one draws" {
  tab = open_tab("/")
  Device.finger.go_down(tab, along(tab, 0, 0.1))
  Device.second_finger.go_down(tab, along(tab, 2, 1.1))
  Device.finger.move(tab, along(tab, 0, 3.1))
  Device.finger.come_up(tab)
  expect whereabouts(tab) == ["Detective: upper 2, Brume to Cray"]
  Device.second_finger.move(tab, along(tab, 2, 2.1))
  Device.second_finger.come_up(tab)
  expect whereabouts(tab) == ["Detective: upper 2, Brume to Dunlo"]
}

test "a drag goes on when the browser cancels an earlier touch" {
  tab = open_tab("/")
  Device.finger.go_down(tab, along(tab, 3, 3.1))
  Device.mouse.go_down(tab, along(tab, 1, 0.1))
  tab.cancel_touch()
  Device.mouse.move(tab, along(tab, 1, 2.1))
  Device.mouse.come_up(tab)
  expect whereabouts(tab) == ["Detective: lower 1, Ansk to Dunlo"]
}

type Ending = rests | lifts | is_canceled

test "only the latest pointer draws, whatever an earlier one does and whenever it does it" {
  set_time_limit(120s)
  (ending, at_leg) = (Ending.all[each(0..3)], each(0, 2))
  tab = open_tab("/")
  Device.finger.go_down(tab, along(tab, 3, 3.1))
  for leg in 0..3 {
    spot = along(tab, 1, F64(leg) + 0.1)
    if leg == 0 { Device.mouse.go_down(tab, spot) } else { Device.mouse.move(tab, spot) }
    if leg != at_leg { continue }
    Device.finger.move(tab, along(tab, 2, 1.1))
    match ending {
      :rests => {}
      :lifts => Device.finger.come_up(tab)
      :is_canceled => tab.cancel_touch()
    }
  }

  Device.mouse.come_up(tab)
  expect whereabouts(tab) == ["Detective: lower 1, Ansk to Dunlo"] and tab.is_enabled("Undo")
}

test "a slip of 7 px across a line only picks a bar, and a drag of 12 px moves it" {
  set_time_limit(120s)
  (device, width) = each((Device.mouse, 1280), (Device.finger, 360))
  tab = open_tab("/")
  tab.resize(width, 800)
  draw(tab, "Detective", 2, 2, 3)

  // This empties Undo.
  tab.reload()
  tab.click("Draw the magician")
  start = corner(tab, 2, 3).plus(1.0, 20.0)
  device.stroke(tab, start, [(-7.0, 0.0)])
  expect whereabouts(tab) == ["Detective: upper 2, Cray to Ember"] and picked(tab) == ["Detective"]
  expect tab.is_disabled("Undo")
  wait(1s)
  device.stroke(tab, start, [(-12.0, 0.0)])
  expect whereabouts(tab) == ["Detective: upper 2, Brume to Dunlo"]
}

test "a slip out of an empty cell fills just that cell, in ink or pencil" {
  set_time_limit(120s)
  tab = open_tab("/")
  tab.click("Draw the nurse")
  start = corner(tab, 0, 1).plus(-2.0, 20.0)
  Device.mouse.stroke(tab, start, [(5.0, 0.0)])
  expect whereabouts(tab) == ["Nurse: upper 1, Ansk to Brume"]
  for tool in ["Undo", "Pencil"] { tab.click(tool) }
  Device.mouse.stroke(tab, start, [(5.0, 0.0)])
  expect tab.texts(css("#cell-0-0 .mark")) == ["N"] and tab.count(css(".mark")) == 1
}

fn open_with_one_bar(browser: Str, is_pencil: Bool) -> BrowserTab {
  tab = open_tab("/", browser: browser)
  draw(tab, "Detective", 1, 1, 2)
  tab.click("Draw the nurse")
  if is_pencil { tab.click("Pencil") }
  tab
}

test "a press that stays under 8 px from where it went down does just what a still one does" {
  set_time_limit(180s)
  (device, is_pencil) = (each(Device.mouse, Device.finger), each(false, true))
  (still, shaky) = (open_with_one_bar("still", is_pencil), open_with_one_bar("shaky", is_pencil))

  // These are by the corners of the bar's two ends, of its middle, and of two empty cells. Each
  // slip ends over the corner, and one goes there the long way round.
  for (row, leg, right, down) in [
    (1, 1, -1.0, -1.0), (2, 3, 1.0, 1.0), (1, 2, 1.0, -1.0), (3, 1, -1.0, 1.0), (3, 3, 1.0, -1.0),
  ] {
    start = corner(still, row, leg).plus(-4.0 * right, -4.0 * down)
    detour = [(7.0, 0.0), (-7.0, 0.0), (0.0, 7.0), (0.0, -7.0)][..if row == 2 { 4 } else { 0 }]
    device.stroke(still, start, [])
    device.stroke(shaky, start, detour + [(5.0 * right, 6.0 * down)])
    expect whereabouts(shaky) == whereabouts(still) and picked(shaky) == picked(still)
    expect still.stored(:local, "logbook") is some(saved)
      and shaky.stored(:local, "logbook") == saved
    for tab in [still, shaky] { tab.click("Draw the nurse") }
  }

  expect whereabouts(shaky)[0] == "Detective: lower 1, Brume to Dunlo"
}

test "a press that has gone 8 px in any direction is a drag, even if it comes back" {
  set_time_limit(180s)
  device = each(Device.mouse, Device.finger)
  tab = open_with_one_bar("tab", false)
  start = corner(tab, 1, 2).plus(1.0, 20.0)
  for farthest in [(-8.0, 0.0), (8.0, 0.0), (0.0, 8.0), (6.0, -6.0)] {
    device.stroke(tab, start, [farthest, (-3.0, 0.0)])
    expect whereabouts(tab) == ["Detective: lower 1, Ansk to Cray"]
    tab.click("Undo")
  }
}
