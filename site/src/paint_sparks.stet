// Paints the small things that fly about.
import browser
import ./ink { Pen, dot, stroke }
import ./point { Point }
import ./sparks { Spark }

pub fn paint_spark(pen: Pen, spark: Spark) {
  if spark.age < 0.0 { return }

  (progress, radius) = (spark.progress(), spark.radius)
  (at, color) = (spark.place_at(progress), "{spark.hue} 100% 85%")
  match spark.kind {
    :droplet => dot(pen, at, radius * (1.0 - progress), "hsl({color})")
    :puff => {
      size = radius * min(1.0, 6.0 * min(progress, 1.0 - progress))
      for lag in [0.0, 0.04, 0.08, 0.12] {
        dot(
          pen,
          spark.place_at(max(progress - lag, 0.0)),
          size * (1.7 - 9.0 * lag),
          "hsl({color} / 0.22)",
        )
      }

      dot(pen, at, size, "white")
    }
    :bubble => {
      size = radius * min(1.0, 4.0 * progress)
      pen.global_alpha = min(1.0, 5.0 * (1.0 - progress))
      dot(pen, at, size, "hsl({color} / 0.18)")
      stroke(pen, "hsl({color})", 0.005)
      dot(pen, at - Point { x: size, y: size } * 0.4, size * 0.18, "white")
      pen.global_alpha = 1
    }
  }
}
