// What the layout tests measure. Each check returns what's wrong, so that a failure shows it.
import test_tabs { BoundingBox, BrowserTab, css }
import ./driver { open_game }
import ./journal { Journal }

// This is a width and a height.
pub type WindowSize = (Int, Int)

// Nothing moves in this window, so it can be measured at once.
pub fn open_in_window(game: Journal, window: WindowSize) -> BrowserTab {
  tab = open_game(game)
  tab.set_reduced_motion(true)
  tab.resize(window.0, window.1)
  tab
}

// This is further than any page is long.
pub const to_the_end = 2000.0

pub fn scroll_down(tab: BrowserTab, pixels: F64) { tab.scroll_by(css("html"), 0.0, pixels) }

// Presses twice where the pointer is, whatever the first press has put there.
pub fn press_twice(tab: BrowserTab) {
  for _ in 0..2 {
    tab.pointer_down()
    tab.pointer_up()
  }
}

// Returns those of the parts that aren't inside the frame, or that overlap another.
pub fn misplaced(tab: BrowserTab, parts: Str, frame: BoundingBox) -> List<BoundingBox> {
  boxes = tab.bounding_boxes(css(parts))
  expect not boxes.is_empty()
  var found = List<BoundingBox>()
  for at, box in boxes {
    if not is_inside(box, frame) or boxes[..at].any(other => other.overlaps(box)) {
      found.push(box)
    }
  }

  found
}

pub fn out_of_view(tab: BrowserTab, parts: Str, window: WindowSize) -> List<BoundingBox> {
  misplaced(tab, parts, BoundingBox { x: 0.0, y: 0.0, width: F64(window.0), height: F64(window.1) })
}

fn is_inside(inner: BoundingBox, outer: BoundingBox) -> Bool {
  outer.x <= inner.x
    and inner.x + inner.width <= outer.x + outer.width
    and outer.y <= inner.y
    and inner.y + inner.height <= outer.y + outer.height
}

// Returns the words in the room and the tables that are cut off, or that cover each other.
pub fn hard_to_read(tab: BrowserTab) -> List<Text> { cut_off(tab) + collisions(tab) }

fn cut_off(tab: BrowserTab) -> List<Text> {
  those_shown(tab, ["html", "th", "td", ".panel", ".hint p"])
    .filter(part => tab.overflows_horizontally(css(part)))
}

fn collisions(tab: BrowserTab) -> List<Text> {
  parts = those_shown(tab, [
    ".hint", ".plaque > *", ".on-floor span", ".panel", ".played li", ".remark", ".prompt",
    ".hurry",
  ])
  boxes = parts.map(part => tab.bounding_boxes(css(part)))
  var found = List<Text>()
  for a in 0..parts.size {
    for b in 0..a {
      if boxes[a].any(box => boxes[b].any(other => box.overlaps(other))) {
        found.push("{parts[a]} and {parts[b]}")
      }
    }
  }

  found
}

pub fn those_shown(tab: BrowserTab, parts: [Text]) -> List<Text> {
  parts.filter(part => tab.is_visible(css(part)))
}
