// Arranges the labels and the arrows that lie over the foam, so that none hides another.
import ./arrows { Arrow, arrows_for }
import ./curve { Curve }
import ./forecast { Forecast }
import ./plates { Plate }

// The gap that's kept between two plates, and between a plate and the canvas's edge.
const gap = 0.008

// Parting two plates can push one onto a third, so it's done up to this many times.
const passes = 12

pub data Overlay { plates: List<Plate>, arrows: List<Arrow> }

// The canvas goes as far as `reach` from the center.
pub fn Overlay.new(
  take plates: List<Plate>,
  curves: [Curve],
  outlook: Forecast,
  reach: F64,
) -> Overlay {
  spread(edit plates, [], reach)
  arrows = arrows_for(curves, outlook, plates.map(it => it.rect))

  // The plates make way for an arrow that found no room, but not so far as to cover each other.
  spread(edit plates, arrows, reach)
  spread(edit plates, [], reach)
  Overlay { plates, arrows }
}

fn spread(edit plates: List<Plate>, arrows: [Arrow], reach: F64) {
  for _ in 0..passes {
    before = plates.map(it => it.rect)
    for i in 0..plates.size {
      for arrow in arrows { make_way(edit plates[i], arrow) }
      for j in 0..i {
        way = plates[i].rect.way_off(plates[j].rect, gap: gap) else continue
        plates[i].rect.center += way / 2.0
        plates[j].rect.center -= way / 2.0
      }
    }

    for edit plate in plates { plate.rect.keep_within(reach - gap) }
    if plates.map(it => it.rect) == before { return }
  }
}

// It won't leave its bubble for an arrow's sake.
fn make_way(edit plate: Plate, arrow: Arrow) {
  way = plate.rect.way_off(arrow.rect) else return
  moved = plate.rect.center + way
  if moved.distance_to(plate.shape.heart) < min(plate.shape.inner_radius(), plate.rect.half.y) {
    plate.rect.center = moved
  }
}
