// A foam together with the curves that picture it. The foam decides what touches, and the curves
// only follow.
import math { pi }
import ./curve { Bead, Curve, areas }
import ./faithful { is_faithful }
import ./foam { Foam }
import ./layout { lay_out }
import ./lopsided
import ./netting
import ./point { Point }
import ./relax
import ./shape { Shape }
import ./turn { Event, after }
import ./walls { Name, Wall }

// A bubble is drawn as if it held this many more puffs, so that the smallest has room for a label.
const label_puffs = 2

// An emptied bubble shrinks to this share of the frame before it goes.
const speck = 0.003

// The share of the way that a bubble's room moves toward its due in one step.
const easing = 0.025

// A bead that moves less than this in a step looks still.
const resting_speed = 0.00004

// Most foams settle in a twentieth of this many steps. In a few, the pushes between the walls leave
// a slight twist, which would turn them in the frame for ever.
const most_settling_steps = 4000

// A foam that a player has made meets more and more drag, and has all but stopped by this step.
const most_made_steps = 1200

pub type Sketch {
  pub readonly foam: Foam,
  pub readonly curves: List<Curve>,
  rooms: Map<Name, F64>,
  is_made: Bool = false,
  is_stalled: Bool = false,
  steps_since_event: Int = 0,
}
  // Each wall has its curve, and there are no others.
  claim @curves.map(curve => curve.wall) == @foam.walls

pub fn Sketch.new(take foam: Foam) -> Sketch {
  claim identical(result.foam, old foam)

  curves = lay_out(foam.walls)
  rooms = areas(curves)
  Sketch { foam, curves, rooms }
}

// A drawing for a foam that a player has made, which may be far more lopsided than any listed one.
pub fn Sketch.made(take foam: Foam) -> Sketch {
  claim identical(result.foam, old foam)

  curves = netting.lay_out(foam.walls)
  rooms = areas(curves)
  Sketch { foam, curves, rooms, is_made: true }
}

// A drawing of an edited foam, which is as like this one as it can easily be.
pub fn Sketch.redrawn(self, take foam: Foam) -> Sketch {
  claim identical(result.foam, old foam)

  is_same_shape = foam.walls == @foam.walls and not @is_stalled
  curves = if is_same_shape { @curves } else { turned_like(netting.lay_out(foam.walls), @curves) }
  rooms = if is_same_shape { @rooms } else { areas(curves) }
  Sketch { foam, curves, rooms, is_made: true }
}

// Turns the curves in their frame, so as to bring the walls nearest to their namesakes in `others`.
fn turned_like(take curves: List<Curve>, others: [Curve]) -> List<Curve> {
  claim result.map(curve => curve.wall) == (old curves).map(curve => curve.wall)

  var pull = Point {}
  for curve in curves {
    (left, right) = (curve.wall.left, curve.wall.right)
    other = others.first_where(it => it.wall.left == left and it.wall.right == right) else continue
    pull += Point { x: curve.middle().dot(other.middle()), y: curve.middle().cross(other.middle()) }
  }

  turn = Point.at_angle(pull.angle())
  curves.map(curve => Curve {
    wall: curve.wall,
    beads: curve.beads.map(bead => Bead { at: bead.at * turn.x + bead.at.turned_left() * turn.y }),
  })
}

pub fn Sketch.shape_of(self, bubble: Name) -> Shape {
  found = shape.shape_of(@curves, bubble)
  if @is_made { found.at_its_roomiest() } else { found }
}

// Lets the curves relax for some steps. It returns false if they couldn't move at all without
// making a false picture.
pub fn Sketch.smooth(edit self, steps: Int) -> ignorable Bool {
  claim identical(@foam, old @foam)
  claim if result { is_faithful(@curves, @foam.walls) } else { identical(@curves, old @curves) }
  claim @steps_since_event == old @steps_since_event + steps

  @steps_since_event += steps
  if @try_move(steps) { return true }

  // A long move can overshoot even from rest, so the other steps are taken one at a time.
  var has_moved = false
  for _ in 1..steps {
    if @try_move(1) { has_moved = true }
  }

  has_moved
}

// Takes all of these steps, or none if they would end in a false picture.
fn Sketch.try_move(edit self, steps: Int) -> Bool {
  claim identical(@foam, old @foam)
  claim if result { is_faithful(@curves, @foam.walls) } else { identical(@curves, old @curves) }

  var proposed = @curves
  if @is_stalled {
    // The same move would be refused again, so start from rest, with no pressure.
    relax.stop(edit proposed)
    @rooms = areas(proposed)
  }

  dues = @dues()
  drag = drag_after(@steps_since_event)
  for _ in 0..steps {
    @rooms = eased(@rooms, dues)
    if @is_made {
      lopsided.step(edit proposed, @rooms, drag)
    } else {
      relax.step(edit proposed, @rooms)
    }
  }

  @is_stalled = not is_faithful(proposed, @foam.walls)
  if @is_stalled { return false }
  @curves = proposed
  true
}

fn drag_after(steps: Int) -> F64 {
  spent = min(F64(steps) / F64(most_made_steps), 1.0)
  0.03 + 0.3 * spent * spent
}

pub fn Sketch.is_at_rest(self) -> Bool {
  // Whatever the physics does, a drawing that's left alone doesn't keep the page busy for ever.
  claim if @steps_since_event >= most_settling_steps { result }
  claim if @is_made and @steps_since_event >= most_made_steps { result }

  if @steps_since_event >= most_settling_steps { return true }
  if @is_made and @steps_since_event >= most_made_steps { return true }
  dues = @dues()
  @rooms.all((bubble, room) => room.is_near(dues.get(bubble) else 0.0, 0.001))
    and @curves.all(curve => curve.beads.all(bead => bead.velocity.length() < resting_speed))
}

fn eased(rooms: Map<Name, F64>, dues: Map<Name, F64>) -> Map<Name, F64> {
  var next = Map<Name, F64>()
  for bubble, room in rooms {
    next[bubble] = room + ((dues.get(bubble) else 0.0) - room) * easing
  }

  next
}

// The area that each bubble should come to have.
fn Sketch.dues(self) -> Map<Name, F64> {
  to_scale = Map.of(@foam.bubbles(), bubble => (bubble, due_area(@foam, bubble)))
  if @is_made { lopsided.shared_out(to_scale, @curves, @foam) } else { to_scale }
}

fn due_area(foam: Foam, bubble: Name) -> F64 {
  if foam.air_in(bubble) == 0 { return pi * speck }
  emptied = foam.air.count((_, puffs) => puffs == 0)
  whole = foam.total_air + label_puffs * (foam.air.size - emptied)
  pi * (1.0 - speck * F64(emptied)) * F64(foam.air_in(bubble) + label_puffs) / F64(whole)
}

// Catches up with one event of a turn that began from this sketch's foam. No bead moves.
pub fn Sketch.follow(edit self, event: Event) {
  claim identical(some(@foam), after(old @foam, event))
  claim @steps_since_event == 0

  @steps_since_event = 0
  next = after(@foam, event) else panic("the event is from another foam")
  match event {
    :popped(pop) => @join(pop.kept, pop.lost, next)
    :traded(_) => @foam = next
    :vanished(bubble, heir) => @join(heir, bubble, next)
  }
}

fn Sketch.join(edit self, kept: Name, lost: Name, take joined: Foam) {
  pieces = @curves.filter(curve => not curve.wall.parts(kept, lost))
  @foam = joined
  spare = pieces.filter(piece => not @foam.walls.any(wall => wall.id == piece.wall.id))
  @curves = @foam.walls.map(wall => {
    own = pieces.first_where(piece => piece.wall.id == wall.id) else panic("a wall is new")
    lengthened(own, wall, spare)
  })

  room = @rooms.swap_remove(lost) else 0.0
  @rooms.get_or_insert(kept, 0.0) += room
}

// Adds spare pieces to each end of a curve, until it reaches the junctions of its spliced wall.
fn lengthened(take curve: Curve, wall: Wall, take spare: List<Curve>) -> Curve {
  for junction in [wall.to, wall.from] {
    while curve.wall.to != junction {
      end = curve.wall.to
      at = spare.find_where(piece => piece.wall.ends_at(end)) else panic("a wall has a gap")
      var piece = spare.remove(at)
      if piece.wall.from != end { turn_round(edit piece) }
      curve.beads.extend(piece.beads[1..])
      curve.wall.to = piece.wall.to
    }

    turn_round(edit curve)
  }

  Curve { wall, beads: curve.beads }
}

fn turn_round(edit curve: Curve) {
  curve.beads.reverse()
  curve.wall = Wall { ..curve.wall, from: curve.wall.to, to: curve.wall.from }
}
