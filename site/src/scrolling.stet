// Keeps the grid still on the screen while it's pressed.
import browser
import page
import ./pen

// A press may pick someone with shorter notes, and a page that shrank would scroll back. So the
// evidence keeps as much of its height as the window has reached. That outlasts the press, for the
// sake of a double click, and is given back as it's scrolled out of sight.
pub var evidence_min_height = 0.0

// How far the page was scrolled at the latest press.
var pressed_at: F64? = none

// Call this before the press changes anything.
pub fn hold() { (@pressed_at, @evidence_min_height) = (window.scroll_y, evidence_reached()) }

pub fn reset() { (@pressed_at, @evidence_min_height) = (none, 0.0) }

fn evidence_reached() -> F64 {
  evidence = page.rect(".evidence") else panic("the grid is never drawn without the evidence")
  (F64(window.inner_height) - evidence.y).clamp(0.0, evidence.height)
}

task follow_window {
  run while @pressed_at is not none

  window.on_resize(_ => if not pen.is_down { reset() })
  window.on_scroll(_ => {
    if pen.is_down {
      window.scroll_to(top: @pressed_at)
    } else {
      @evidence_min_height = min(@evidence_min_height, evidence_reached())
    }
  })
}
