// Where the page sends the focus. The guidance card borrows it, and gives it back when it closes.
// A focus that has nowhere else to be goes to the grid.
import browser
import ./layout

var asked_from: HTMLElement? = none

fn is_in_guidance() -> Bool { document.active_element?.closest("#guidance") is not none }

pub fn lend_to_guidance() {
  if not is_in_guidance() {
    @asked_from = document.active_element?.closest("a, button, input, #notes")?.as<HTMLElement>()
  }

  Window.focus("guidance")
  layout.scroll_to_guidance()
}

// Call this while the card is still drawn.
pub action give_back() {
  restart if running

  if not is_in_guidance() { return }

  // The change that closes the card may also disable or remove the old place.
  await next_draw()
  if @asked_from is some(place) and place.is_connected and not place.matches(":disabled") {
    place.focus()
  } else {
    go_to_grid()
  }
}

// Call this along with a change that may disable the control that has the focus.
pub action rescue_if_disabled() {
  restart if running

  place = document.active_element else return
  await next_draw()
  if place.matches(":disabled") { go_to_grid() }
}

pub fn go_to_notes() {
  notes = document.query_selector("#notes") else return
  notes.focus(prevent_scroll: true)
  layout.scroll_to_notes(notes)
}

fn go_to_grid() {
  if document.query_selector(".cell[tabindex='0']") is some(cursor) { cursor.focus() }
}
