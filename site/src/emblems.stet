// Small pictures of a goal's bubbles, and of a score.
import icons { Icon }
import math { pi, tau }
import ./colors { hue_for }
import ./point { Point }

pub view Emblems(side_counts: List<Int>) {
  <span class="emblems" aria-hidden="true">
    for i, sides in side_counts key i {
      <svg viewBox="-1.1 -1.1 2.2 2.2">
        <path
          d={outline(sides)}
          fill="hsl({hue_for(sides)} 55% 34%)"
          stroke="hsl({hue_for(sides)} 100% 82%)"
        />
      </svg>
    }
  </span>
}

// A regular bubble, whose sides bulge just enough to meet at a third of a turn, as films do.
fn outline(sides: Int) -> Text {
  turn = tau / F64(sides)
  bulge = ((turn - pi / 3.0) / 4.0).tan()
  var from = Point { y: -1.0 }, path = "M 0 -1"
  for i in 1..=sides {
    to = Point.at_angle(turn * F64(i) - pi / 2.0)
    pull = from.toward(to, 0.5) - (to - from).turned_left() * bulge
    path.add(" Q {pull.x} {pull.y} {to.x} {to.y}")
    from = to
  }

  "{path} Z"
}

pub view Stars(count: Int) {
  <span class="stars" role="img" aria-label="{count} of 3 stars">
    for star in 1..=3 {
      <span class.earned={star <= count}><Icon name={icons.star}/></span>
    }
  </span>
}
