// Finds the film or the bubble that the player means.
import ./curve { Curve }
import ./forecast { Forecast }
import ./paint { overlay_for }
import ./point { Point }
import ./sketch { Sketch }
import ./turn { Pop, can_pop, pop_of }
import ./rect { Rect }
import ./walls { Name }

// A film this near the pointer counts as pointed at. It's about a fingertip on a phone.
const pointer_reach = 0.12

data Target { pop: Pop, at: Point }

pub fn pop_near(drawing: Sketch, at: Point) -> Pop? {
  films = drawing.curves.filter(it => it.wall.is_film())
  nearest = try films.min_by(film => distance(film, at))
  if distance(nearest, at) <= pointer_reach { pop_of(nearest.wall) } else { none }
}

// A label that overhangs counts as part of its own bubble. `width` is the canvas's, in pixels.
pub fn bubble_at(drawing: Sketch, at: Point, width: Int) -> Name? {
  outlook = Forecast(drawing.foam, none)
  bubbles = drawing.foam.bubbles().map(name => (drawing.shape_of(name), outlook.label_for(name)))
  plates = overlay_for(bubbles, drawing.curves, outlook, width).plates
  spot = Rect.around([at], 0.0)
  labeled = plates.find_where(plate => plate.rect.way_off(spot) is not none)
  plates[labeled else try plates.find_where(plate => plate.shape.covers(at))].label.name
}

fn distance(film: Curve, at: Point) -> F64 {
  film.beads.map(bead => bead.at.distance_to(at)).min() else F64.infinity()
}

// Where an arrow key moves the aim. With no aim yet, it starts at the film nearest the middle.
pub fn pop_beyond(drawing: Sketch, aim: Pop?, heading: Point) -> Pop? {
  all = targets(drawing)
  start = all.first_where(it => aim == it.pop) else return all.min_by(it => it.at.length())?.pop
  ahead = all.filter(it => (it.at - start.at).dot(heading) > 0.001)
  ahead.min_by(it => detour(it.at - start.at, heading))?.pop else start.pop
}

// In a crowded spot, the arrows can pass a film by. This goes round all of them in turn.
pub fn pop_after(drawing: Sketch, aim: Pop?) -> Pop? {
  all = targets(drawing).sorted_by(it => it.at.angle())
  at = all.find_where(it => aim == it.pop) else return all.first()?.pop
  all[(at + 1) % all.size].pop
}

fn targets(drawing: Sketch) -> List<Target> {
  drawing.curves
    .filter_map(film => Target { pop: try pop_of(film.wall), at: film.middle() })
    .filter(target => can_pop(drawing.foam, target.pop))
}

// A film that's off to one side counts as further away.
fn detour(offset: Point, heading: Point) -> F64 { offset.length() + offset.cross(heading).abs() }
