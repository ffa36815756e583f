// Making room for the grid: why the page scrolls, and why it doesn't. layout.css has the distances.
//
// The berth list, which is the grid and its tools, sticks to the top of the window. The sidebar is
// beside it in a wide window, and scrolls behind it in a narrow one. So whatever is brought into
// view has to stop clear of the berth list, and nothing may move the grid while it's pressed.
import browser
import page
import ./pen

const berth_list = ".berth-list"

// This just clears the dark rim that layout.css draws round the berth list.
const gap_above_notes = 7.0

// A press may pick someone with shorter notes, and a page that shrank would scroll back. So the
// sidebar keeps as much of its height as the window has reached. That outlasts the press, for the
// sake of a double click, and is given back as it's scrolled out of sight.
var sidebar_min_height = 0.0

// How far the page was scrolled at the latest press, and where that put the grid in the window.
data Place { scroll: F64, grid_top: F64 }
var pressed_at: Place? = none

pub view Layout(picture: view(), grid_and_tools: view(), sidebar: view()) {
  // It depends on the train and the window. layout.css stops the focus and guidance below it.
  var berth_list_height = 0.0

  // Only a narrow window needs this. A page test that measures nothing runs without Chromium.
  task measure_berth_list {
    await next_draw()
    while not has_one_column() { await Window.wait_for(["resize"]) }
    ResizeObserver(_ => @berth_list_height = box_of(berth_list).height).observe(element(berth_list))
  }

  <main style.--berth-list-height="{@berth_list_height}px">
    <div class="desk">
      picture()
      <section class="berth-list paper light" aria-label="Berth list">grid_and_tools()</section>
    </div>
    <div class="sidebar">
      sidebar()
      <div class="height-keeper" style.height="{@sidebar_min_height}px"></div>
    </div>
  </main>
}

// layout.css alone knows how narrow that is. It then does away with the first column's own box.
fn has_one_column() -> Bool {
  window.get_computed_style(element(".desk")).get_property_value("display") == "contents"
}

fn element(selector: Str) -> Element {
  document.query_selector(selector) else panic("{selector} isn't drawn")
}

fn box_of(selector: Str) -> page.Rect { page.rect(selector) else panic("{selector} isn't drawn") }

// The card isn't drawn yet, so this leaves it to the browser, which keeps to its scroll margin.
pub fn scroll_to_guidance() { Window.scroll_to("guidance") }

// The lists only just fit on a phone, so they stop closer to the berth list than the focus does.
pub fn scroll_to_notes(notes: Element) {
  notes.scroll_into_view(block: :start)
  (panel, cover) = (notes.get_bounding_client_rect(), box_of(berth_list))
  edge = if cover.x + cover.width > panel.left { max(cover.y + cover.height, 0.0) } else { 0.0 }
  window.scroll_by(0.0, min(panel.top - edge - gap_above_notes, 0.0))
}

// Keeps the grid still on the screen through a press. Call it before the press changes anything.
pub fn hold_grid() {
  @pressed_at = Place { scroll: window.scroll_y, grid_top: box_of(berth_list).y }
  @sidebar_min_height = sidebar_reached()
}

pub fn reset() { (@pressed_at, @sidebar_min_height) = (none, 0.0) }

fn sidebar_reached() -> F64 {
  sidebar = box_of(".sidebar")
  (F64(window.inner_height) - sidebar.y).clamp(0.0, sidebar.height)
}

task follow_window {
  run while @pressed_at is not none

  window.on_resize(_ => if not pen.is_down { reset() })
  window.on_scroll(_ => {
    if not pen.is_down {
      @sidebar_min_height = min(@sidebar_min_height, sidebar_reached())
    } else if @pressed_at is some(place) and box_of(berth_list).y != place.grid_top {
      window.scroll_to(top: place.scroll)
    }
  })
}
