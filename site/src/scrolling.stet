// Keeps the grid still on the screen while it's pressed.
import browser
import page
import ./pen

// A press may pick someone with shorter notes, and a page that shrank would scroll back. So the
// evidence keeps as much of its height as the window has reached. That outlasts the press, for the
// sake of a double click, and is given back as it's scrolled out of sight.
pub var evidence_min_height = 0.0

// How far the page was scrolled at the latest press, and where that put the grid in the window.
data Place { scroll: F64, grid_top: F64 }
var pressed_at: Place? = none

// Call this before the press changes anything.
pub fn hold() {
  @pressed_at = Place { scroll: window.scroll_y, grid_top: box_of(".berth-list").y }
  @evidence_min_height = evidence_reached()
}

pub fn reset() { (@pressed_at, @evidence_min_height) = (none, 0.0) }

fn box_of(selector: Str) -> page.Rect { page.rect(selector) else panic("{selector} isn't drawn") }

fn evidence_reached() -> F64 {
  evidence = box_of(".evidence")
  (F64(window.inner_height) - evidence.y).clamp(0.0, evidence.height)
}

task follow_window {
  run while @pressed_at is not none

  window.on_resize(_ => if not pen.is_down { reset() })
  window.on_scroll(_ => {
    if not pen.is_down {
      @evidence_min_height = min(@evidence_min_height, evidence_reached())
    } else if @pressed_at is some(place) and box_of(".berth-list").y != place.grid_top {
      window.scroll_to(top: place.scroll)
    }
  })
}
