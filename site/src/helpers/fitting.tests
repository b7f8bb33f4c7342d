// Helpers that check where things lie on the page. `parts` and `holders` are CSS selectors.
import test_tabs { BoundingBox, BrowserTab, css }

pub fn window(width: Int, height: Int) -> BoundingBox {
  BoundingBox { x: 0.0, y: 0.0, width: F64(width), height: F64(height) }
}

fn is_between_sides(box: BoundingBox, frame: BoundingBox) -> Bool {
  frame.x <= box.x and box.x + box.width <= frame.x + frame.width
}

pub fn are_inside(tab: BrowserTab, parts: Str, frame: BoundingBox) -> Bool {
  tab.bounding_boxes(css(parts)).all(box => {
    is_between_sides(box, frame)
      and frame.y <= box.y
      and box.y + box.height <= frame.y + frame.height
  })
}

// Whether the parts are between the frame's sides and clear of each other, and nothing sticks out
// sideways from the holders. They may go on below the frame, as they do in a panel that scrolls.
pub fn is_laid_out_well(
  tab: BrowserTab,
  parts: Str,
  frame: BoundingBox,
  holders: [Str] = [],
) -> Bool {
  boxes = tab.bounding_boxes(css(parts))
  for later, box in boxes {
    if not is_between_sides(box, frame) { return false }
    if boxes[..later].any(other => other.overlaps(box)) { return false }
  }

  holders.all(holder => not tab.overflows_horizontally(css(holder)))
}
