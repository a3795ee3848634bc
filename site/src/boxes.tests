// Where things are in the window, in pixels.
import test_tabs { BoundingBox }
import ./point { Point }

pub fn is_inside(inner: BoundingBox, outer: BoundingBox) -> Bool {
  outer.x <= inner.x
    and inner.x + inner.width <= outer.x + outer.width
    and outer.y <= inner.y
    and inner.y + inner.height <= outer.y + outer.height
}

pub fn middle(box: BoundingBox) -> Point {
  Point(box.x + box.width / 2.0, box.y + box.height / 2.0)
}

// The box of a part of the ring, given in the ring's own coordinates, where the middle of the floor
// is (0, 0). The numbers aren't taken from scene.stet, so that a slip there can't go unseen.
pub fn box_in_ring(stage: BoundingBox, center: Point, width: F64, height: F64) -> BoundingBox {
  scale = min(stage.width / 640.0, stage.height / 410.0)
  BoundingBox {
    x: stage.x + stage.width / 2.0 + (center.x - width / 2.0) * scale,
    y: stage.y + stage.height + (center.y - height / 2.0 - 42.0) * scale,
    width: width * scale,
    height: height * scale,
  }
}
