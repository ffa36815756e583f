import test_tabs { BoundingBox, css, open_tab }
import ../story/crossing { Service }

with test_tabs

test "the aqueduct is clear of the lighthouse on a small phone" {
  set_time_limit(120s)
  tab = open_tab("/?train=grand&no={each(37, 1)}")
  tab.resize(360, 780)
  aqueduct = tab.bounding_box(css(".sights span", text: "aqueduct"))
  expect not aqueduct.overlaps(tab.bounding_box(css(".sights span", text: "lighthouse")))
  expect not tab.overflows_horizontally(css("html"))
}

fn middle(box: BoundingBox) -> F64 { box.x + box.width / 2.0 }

test "each name is over its leg, with room for the longest, on every train from 360 px up" {
  set_time_limit(180s)
  tab = open_tab("/?train={Service.all[each(0..4)].name}&no=1")

  // The letters grow past 640 px, and the grid narrows past 896 px or in a low window.
  for width in [360, 375, 390, 414, 440, 480, 520, 640, 641, 700, 896, 897, 960, 1024, 1280, 1920] {
    tab.resize(width, 600)
    labels = tab.bounding_boxes(css(".sights span"))
    cells = tab.bounding_boxes(css(".cell"))
    scenery = tab.bounding_boxes(css(".sights svg, .stations"))

    // Any sight may be on any leg, so each place has to hold the longest name, and a gap.
    room = (labels.map(label => label.width).max() else panic("there are no sights")) + 4.0
    places =
      labels.map(label => BoundingBox { ..label, x: middle(label) - room / 2.0, width: room })
    for leg, place in places {
      expect not (places[..leg] + scenery).any(other => place.overlaps(other))
      expect (middle(place) - middle(cells[leg])).abs() < 1.0 and place.y < cells[leg].y
      expect place.x + place.width < F64(width)
      expect place.height >= if width <= 640 { 10.9 } else { 14.0 }
    }

    expect not tab.overflows_horizontally(css("html, .sights span"))
  }
}
