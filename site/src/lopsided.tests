import random { Rng }
import ./draft { Draft }
import ./edits { Edit, draft_from, edited, random_draft }
import ./faithful { is_faithful }
import ./forecast { Forecast }
import ./paint { overlay_for }
import ./player { is_inside }
import ./samples { trefoil }
import ./sketch { Sketch }
import ./turn { play, possible_pops }
import ./plan

// The canvas is never narrower than this.
const smallest_canvas = 288

// The last puzzle, with 30 puffs in each floating bubble, and 1 in each on the wire.
pub fn swollen() -> List<Edit> {
  List.filled_by(13, i => Edit.set_air(Char(u8(Int('A') + i)), if i < 7 { 30 } else { 1 }))
}

// Thirteen bubbles, each cut from a corner of another, and most often of the one before.
fn nested(edit rng: Rng) -> Draft {
  var draft = Draft("Nested", draft_from(1).wish, plan.read(trefoil))
  while draft.cells.size < 13 {
    newest = draft.cells.size - 1
    cell = copy draft.cells[if rng.below(4) > 0 { newest } else { rng.below(newest) }]
    at = rng.below(cell.ring.size)
    draft = edited(draft, :set_air(cell.name, 9))
    draft = edited(draft, :split(cell.name, cell.ring[at], cell.ring[(at + 1) % cell.ring.size]))
  }

  draft
}

fn wild_draft(edit rng: Rng) -> Draft {
  var draft = if rng.below(2) == 0 { nested(edit rng) } else { random_draft(edit rng) }
  for name in draft.foam.bubbles() { draft = edited(draft, :set_air(name, [1, 30][rng.below(2)])) }
  draft
}

// Six seconds at the slowest frame rate.
fn settle(edit drawing: Sketch) {
  for _ in 0..60 {
    if not drawing.is_at_rest() { expect drawing.smooth(20) }
  }

  expect drawing.is_at_rest()
}

fn check_legible(drawing: Sketch) {
  outlook = Forecast(drawing.foam, none)
  bubbles = drawing.foam.bubbles().map(name => (drawing.shape_of(name), outlook.label_for(name)))
  plates = overlay_for(bubbles, drawing.curves, outlook, smallest_canvas).plates
  for i, plate in plates {
    expect is_inside(drawing, plate.label.name, plate.rect.center)
    expect plates[..i].all(other => plate.rect.way_off(other.rect) is none)
    expect plate.shape.inner_radius() > 0.04
  }

  expect drawing.curves.all(curve => curve.length() > 0.07)
}

// No film has a kink or a zigzag in it.
fn check_curved(drawing: Sketch) {
  for film in drawing.curves.filter(curve => curve.wall.is_film()) {
    headings =
      List.filled_by(film.links(), i => (film.beads[i + 1].at - film.beads[i].at).direction())
    for i in 1..headings.size { expect headings[i - 1].dot(headings[i]) > 0.7 }
  }
}

test "any draft's first drawing is a true one" (seed: u32) {
  set_time_limit(120s)
  var rng = random.new(seed)
  foam = wild_draft(edit rng).foam
  expect is_faithful(Sketch.made(foam).curves, foam.walls)
}

test "bubbles of one puff round a swollen middle settle with room for their labels" {
  set_time_limit(120s)
  foam = draft_from(15, swollen()).foam
  var drawing = each(Sketch.made(foam), Sketch.made(draft_from(15).foam).redrawn(foam))
  settle(edit drawing)
  check_legible(drawing)
  check_curved(drawing)
}

test "lopsided and nested drafts settle into curves, and go on doing so through a game" {
  set_time_limit(120s)
  var rng = random.new(each(0..24)), foam = wild_draft(edit rng).foam, drawing = Sketch.made(foam)
  for _ in 0..3 {
    settle(edit drawing)
    check_legible(drawing)
    check_curved(drawing)
    pop = rng.choice(possible_pops(foam)) else return
    for event in play(edit foam, pop) {
      drawing.follow(event)
      for _ in 0..5 { drawing.smooth(20) }
    }
  }
}

test "a foam that's even enough is drawn to scale" {
  var drawing = Sketch.made(draft_from(1).foam)
  settle(edit drawing)
  expect curve.areas(drawing.curves)
    .all((bubble, area) => area.is_near(pi * F64(drawing.foam.air_in(bubble) + 2) / 53.0, 0.03))
}

test "a ring of neighbors is drawn clockwise, on a canvas whose y runs down" {
  drawing = Sketch.made(draft_from(1).foam)
  hearts = ['B', 'C', 'D', 'E', 'F', 'B'].map(bubble => drawing.shape_of(bubble).heart)
  expect hearts[0].y < -0.5 and hearts[1].x > 0.5
  for i in 1..hearts.size { expect hearts[i - 1].cross(hearts[i]) > 0.0 }
}

test "an edit leaves the other bubbles about where they were" {
  var before = Sketch.made(draft_from(1).foam)
  settle(edit before)

  // A would now be the first bubble on the wire, and so at the top of a new drawing.
  var after = before.redrawn(draft_from(1, [:remove('A', 'D')]).foam)
  expect is_faithful(after.curves, after.foam.walls)
  settle(edit after)
  for bubble in ['B', 'C', 'E', 'F'] {
    expect after.shape_of(bubble).heart.distance_to(before.shape_of(bubble).heart) < 0.3
  }
}

test "a made puzzle's drawing stays true to the last pop, however few frames it gets" (seed: u32) {
  set_time_limit(300s)
  var rng = random.new(seed), foam = wild_draft(edit rng).foam, drawing = Sketch.made(foam)
  while rng.choice(possible_pops(foam)) is some(pop) {
    for event in play(edit foam, pop) {
      drawing.follow(event)
      expect is_faithful(drawing.curves, drawing.foam.walls)
      drawing.smooth(rng.below(11))
    }
  }
}
