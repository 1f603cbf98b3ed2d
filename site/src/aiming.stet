// Finds the wall or the bubble that the player means.
import ./curve { Curve }
import ./forecast { Forecast }
import ./paint { overlay_for }
import ./point { Point }
import ./sketch { Sketch }
import ./turn { Pop, can_pop, pop_of }
import ./rect { Rect }
import ./walls { Name, Wall }

// A film this near the pointer counts as pointed at. It's about a fingertip on a phone.
const pointer_reach = 0.12

pub data Target<T> { id: T, at: Point }

pub fn pop_near(drawing: Sketch, at: Point) -> Pop? { pop_of(try wall_near(drawing, at)) }

pub fn wall_near(drawing: Sketch, at: Point, with_wire: Bool = false) -> Wall? {
  curves = drawing.curves.filter(it => with_wire or it.wall.is_film())
  nearest = try curves.min_by(curve => distance(curve, at))
  if distance(nearest, at) <= pointer_reach { nearest.wall } else { none }
}

// A label that overhangs counts as part of its own bubble. `width` is the canvas's, in pixels.
pub fn bubble_at(drawing: Sketch, at: Point, width: Int) -> Name? {
  outlook = Forecast(drawing.foam, none)
  bubbles = drawing.foam.bubbles().map(name => (drawing.shape_of(name), outlook.label_for(name)))
  plates = overlay_for(bubbles, drawing.curves, outlook, width).plates
  spot = Rect.around([at], 0.0)
  labeled = plates.find_where(plate => plate.rect.way_off(spot) is not none)
  plates[labeled else try plates.find_where(plate => plate.shape.covers(at))].label.name
}

fn distance(film: Curve, at: Point) -> F64 {
  film.beads.map(bead => bead.at.distance_to(at)).min() else F64.infinity()
}

pub fn pop_beyond(drawing: Sketch, aim: Pop?, heading: Point) -> Pop? {
  step_from(targets(drawing), aim, heading)
}

pub fn pop_after(drawing: Sketch, aim: Pop?) -> Pop? { step_from(targets(drawing), aim, none) }

// Where an arrow key moves the aim. With no aim yet, it starts at the target nearest the middle. In
// a crowded spot the arrows can pass one by, so with no heading it goes round all of them in turn.
pub fn step_from<T: Equal + Copy>(all: [Target<T>], aim: T?, heading: Point?) -> T? {
  way = heading else return next_round(all.sorted_by(it => it.at.angle()), aim)
  start = all.first_where(it => aim == it.id) else return all.min_by(it => it.at.length())?.id
  ahead = all.filter(it => (it.at - start.at).dot(way) > 0.001)
  ahead.min_by(it => detour(it.at - start.at, way))?.id else start.id
}

fn next_round<T: Equal + Copy>(all: [Target<T>], aim: T?) -> T? {
  at = all.find_where(it => aim == it.id) else return all.first()?.id
  all[(at + 1) % all.size].id
}

fn targets(drawing: Sketch) -> List<Target<Pop>> {
  drawing.curves
    .filter_map(film => Target { id: try pop_of(film.wall), at: film.middle() })
    .filter(target => can_pop(drawing.foam, target.id))
}

// A film that's off to one side counts as further away.
fn detour(offset: Point, heading: Point) -> F64 { offset.length() + offset.cross(heading).abs() }
