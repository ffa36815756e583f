// Where the page sends the focus. A hint's or a nudge's card borrows it, and gives it back when it
// closes. A focus that has nowhere else to be goes to the grid.
import browser

const gap_above_notes = 7.0

var asked_from: HTMLElement? = none

fn is_in_card() -> Bool { document.active_element?.closest("#hint") is not none }

pub fn lend_to_card() {
  if not is_in_card() {
    @asked_from = document.active_element?.closest("a, button, input, #notes")?.as<HTMLElement>()
  }

  Window.focus("hint")
}

// Call this while the card is still drawn.
pub action give_back() {
  restart if running

  if not is_in_card() { return }

  // The change that closes the card may also disable or remove the old place.
  await next_draw()
  if @asked_from is some(place) and place.is_connected and not place.matches(":disabled") {
    place.focus()
  } else {
    go_to_grid()
  }
}

// Call this along with a change that may disable the control that has the focus.
pub action rescue_if_disabled() {
  restart if running

  place = document.active_element else return
  await next_draw()
  if place.matches(":disabled") { go_to_grid() }
}

// The grid stays at the top of a narrow screen, and its height depends on the train and the window.
// So it's measured, to leave the notes all the room that there is.
pub fn go_to_notes() {
  notes = document.query_selector("#notes") else return
  grid = document.query_selector(".berth-list") else return
  notes.focus(prevent_scroll: true)
  notes.scroll_into_view(block: :start)
  (panel, cover) = (notes.get_bounding_client_rect(), grid.get_bounding_client_rect())
  edge = if cover.right > panel.left { max(cover.bottom, 0.0) } else { 0.0 }
  window.scroll_by(0.0, min(panel.top - edge - gap_above_notes, 0.0))
}

fn go_to_grid() {
  if document.query_selector(".cell[tabindex='0']") is some(cursor) { cursor.focus() }
}
