// An upright rectangle.
import ./point { Point }

// `half` is half its width and half its height.
pub data Rect { center: Point, half: Point }

// The smallest that holds all the points, with this margin.
pub fn Rect.around(points: [Point], margin: F64) -> Rect {
  var low = points[0], high = points[0]
  for at in points {
    low = Point { x: min(low.x, at.x), y: min(low.y, at.y) }
    high = Point { x: max(high.x, at.x), y: max(high.y, at.y) }
  }

  Rect { center: low.toward(high, 0.5), half: (high - low) / 2.0 + Point { x: margin, y: margin } }
}

// The shortest move that would leave this gap between it and the other, or none if it's there.
pub fn Rect.way_off(self, other: Rect, gap: F64 = 0.0) -> Point? {
  across = @half.x + other.half.x + gap - (@center.x - other.center.x).abs()
  down = @half.y + other.half.y + gap - (@center.y - other.center.y).abs()
  if across <= 0.0 or down <= 0.0 { return none }
  if across < down {
    Point { x: if @center.x < other.center.x { -across } else { across } }
  } else {
    Point { y: if @center.y < other.center.y { -down } else { down } }
  }
}

// Brings it inside the square that goes this far from the origin, or centers it if it's too large.
pub fn Rect.keep_within(edit self, reach: F64) {
  (across, down) = (max(reach - @half.x, 0.0), max(reach - @half.y, 0.0))
  @center = Point { x: @center.x.clamp(-across, across), y: @center.y.clamp(-down, down) }
}
