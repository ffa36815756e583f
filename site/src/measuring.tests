// How the page's tests tell whether something is in view.
import test_tabs { BoundingBox, BrowserTab, css }

pub fn window_box(width: Int, height: Int) -> BoundingBox {
  BoundingBox { x: 0.0, y: 0.0, width: F64(width), height: F64(height) }
}

// The grid with its headings and tools, which can cover whatever scrolls behind it.
pub fn berth_list_box(tab: BrowserTab) -> BoundingBox { tab.bounding_box(css(".berth-list")) }

fn right(box: BoundingBox) -> F64 { box.x + box.width }

fn bottom(box: BoundingBox) -> F64 { box.y + box.height }

pub fn lies_within(inner: BoundingBox, outer: BoundingBox) -> Bool {
  outer.x <= inner.x
    and right(inner) <= right(outer)
    and outer.y <= inner.y
    and bottom(inner) <= bottom(outer)
}

pub fn lies_below(box: BoundingBox, other: BoundingBox) -> Bool { bottom(other) <= box.y }

// Whether all of the target is in the window, and either below the grid or beside it.
pub fn is_in_the_clear(tab: BrowserTab, target: Str, window: BoundingBox) -> Bool {
  (box, grid) = (tab.bounding_box(target), berth_list_box(tab))
  lies_within(box, window) and (lies_below(box, grid) or right(grid) <= box.x)
}
