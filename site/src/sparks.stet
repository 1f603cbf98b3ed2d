// The small things that fly about: spray from a burst film, puffs on their way, and a winner's
// bubbles. They're only for show.
import math { tau }
import random { Rng }
import ./curve { Curve }
import ./point { Point }

pub type Kind = droplet | puff | bubble

// A spark goes from `from` to `to`, and passes `via` halfway. A negative age is a delay.
pub data Spark {
  kind: Kind,
  from: Point,
  via: Point,
  to: Point,
  radius: F64,
  hue: Int,
  life: F64,
  age: F64 = 0.0,
}

pub fn Spark.progress(self) -> F64 { (@age / @life).clamp(0.0, 1.0) }

// It starts fast, and slows as the air drags on it.
pub fn Spark.place_at(self, progress: F64) -> Point {
  along = 1.0 - (1.0 - progress) * (1.0 - progress)
  pull = @via * 2.0 - @from.toward(@to, 0.5)
  @from.toward(pull, along).toward(pull.toward(@to, along), along)
}

// A film tears from its middle toward its ends.
pub fn spray(film: Curve, edit rng: Rng) -> List<Spark> {
  List.filled_by(12 + 3 * film.links(), _ => {
    share = rng.float()
    from = film.bead_at(share).at
    fling = (from - film.middle()) * 0.4 + Point.at_angle(tau * rng.float()) * (0.16 * rng.float())
    Spark {
      kind: :droplet,
      from,
      via: from + fling * 0.5,
      to: from + fling,
      radius: 0.004 + 0.008 * rng.float(),
      hue: rng.below(360),
      life: 0.35 + 0.4 * rng.float(),
      age: -0.15 * (share - 0.5).abs(),
    }
  })
}

// A puff crosses its film on the way from one bubble's label toward another's.
pub fn puff(giver: Point, film: Curve, taker: Point, seconds: F64) -> Spark {
  via = film.middle()
  (from, to) = (giver.toward(via, 0.3), taker.toward(via, 0.3))
  Spark { kind: :puff, from, via, to, radius: 0.02, hue: 45, life: seconds }
}

pub fn flurry(from: Point, edit rng: Rng) -> List<Spark> {
  List.filled_by(44, _ => {
    to = Point.at_angle(tau * rng.float()) * (0.55 + 0.45 * rng.float())
    Spark {
      kind: :bubble,
      from,
      via: from.toward(to, 0.5) + (to - from).turned_left() * 0.15,
      to,
      radius: 0.015 + 0.05 * rng.float(),
      hue: rng.below(360),
      life: 1.2 + rng.float(),
      age: -0.6 * rng.float(),
    }
  })
}
