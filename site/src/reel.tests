// What the reel shows of the offers.
import test_tabs { BoundingBox, BrowserTab, css, wait }
import ./helpers { light, new_game, play, unlikely_letters }

with test_tabs

fn holds(outer: BoundingBox, inner: BoundingBox) -> Bool {
  outer.x <= inner.x
    and outer.y <= inner.y
    and inner.x + inner.width <= outer.x + outer.width
    and inner.y + inner.height <= outer.y + outer.height
}

fn are_apart(boxes: [BoundingBox]) -> Bool {
  boxes.all(box => boxes.count(other => other.overlaps(box)) == 1)
}

fn window_of(width: Int, height: Int) -> BoundingBox {
  BoundingBox { x: 0.0, y: 0.0, width: F64(width), height: F64(height) }
}

test "on a phone, the marks show that there's a winning card at step 38" {
  set_time_limit(120s)
  tab = new_game()
  play(tab, unlikely_letters[..37])
  tab.resize(390, 844)
  expect tab.texts(css(".mark")) == [
    "Xylophone. Dead end",
    "Xylophone. Dead end",
    "Xylophone. Dead end",
    "Bucket. On time!",
    "Bucket. Dead end",
    "Bucket. Dead end",
  ]
  expect tab.bounding_boxes(css(".mark")).all(box => holds(window_of(390, 844), box))

  light(tab, "Bucket, sends a pull left, 3 left")
  wait(300ms)
  expect tab.texts(css(".mark[aria-current=true]")) == ["Bucket. On time!"]
}
