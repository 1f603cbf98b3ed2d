// A first drawing for a foam of any shape. Where bubbles are nested, layout.stet would draw the
// inner ones too small to relax. This cuts each bubble into a fan of triangles, and evens those
// out.
import ./curve { Bead, Curve }
import ./layout { places_on_wire }
import ./point { Point }
import ./walls { Name, Wall }

const rounds = 150

// Neighboring pegs pull together this hard, which keeps the bubbles from growing thin.
const tautness = 5.0

// A corner of some triangles.
type Peg = junction(Int) | middle(wall: Int) | heart(Name)

// Pegs go by number. A peg's fan has the far side of each of its triangles, with the peg on the
// left.
data Net {
  numbers: Map<Peg, Int> = Map(),
  fans: List<List<(Int, Int)>> = [],
  places: List<Point> = [],
}

pub fn lay_out(walls: [Wall]) -> List<Curve> {
  var net = Net {}
  net.pin_wire(walls)
  pinned = net.places.size
  for wall in walls { net.add_wall(wall) }

  // At first a triangle resists only so much, which lets the pegs get past each other.
  var least_area = 0.2
  for _ in 0..rounds {
    for peg in pinned..net.places.size { net.places[peg] += net.step_for(peg, least_area) }
    least_area *= 0.95
  }

  walls.map(wall => {
    (from, to) = (net.place_of(:junction(wall.from)), net.place_of(:junction(wall.to)))
    if not wall.is_film() {
      return Curve.along_wire(wall, Bead { at: from }, Bead { at: to })
    }

    middle = net.place_of(:middle(wall.id))
    onward = Curve.straight(wall, middle, to)
    Curve { wall, beads: Curve.straight(wall, from, middle).beads + onward.beads[1..] }
  })
}

fn Net.number(edit self, peg: Peg, start: Point = Point {}) -> ignorable Int {
  if @numbers.get(peg) is some(known) { return known }
  @numbers[peg] = @places.size
  @places.push(start)
  @fans.push([])
  @places.size - 1
}

fn Net.place_of(self, peg: Peg) -> Point {
  @places[@numbers.get(peg) else panic("a peg is missing")]
}

fn Net.pin_wire(edit self, walls: [Wall]) {
  for junction, at in places_on_wire(walls) { @number(:junction(junction), start: at) }
  for wall in walls.filter(it => not it.is_film()) {
    ends = @place_of(:junction(wall.from)) + @place_of(:junction(wall.to))
    @number(:middle(wall.id), start: ends.direction())
  }
}

fn Net.add_wall(edit self, wall: Wall) {
  middle = Peg.middle(wall.id)
  for (from, to) in [(Peg.junction(wall.from), middle), (middle, Peg.junction(wall.to))] {
    @add_triangle([:heart(wall.left), from, to])
    if wall.right is some(right) { @add_triangle([:heart(right), to, from]) }
  }
}

fn Net.add_triangle(edit self, pegs: [Peg]) {
  corners = pegs.map(peg => @number(peg))
  for i, corner in corners {
    @fans[corner].push((corners[(i + 1) % 3], corners[(i + 2) % 3]))
  }
}

// Each triangle presses on the peg, and the harder the smaller it is. This is a damped step of
// Newton's method, toward the largest product of their areas.
fn Net.step_for(self, peg: Int, least_area: F64) -> Point {
  var push = Point {}, across = Point {}, down = Point {}
  for (a, b) in @fans[peg] {
    (from, to) = (@places[a] - @places[peg], @places[b] - @places[peg])
    press = (to - from).turned_left() / max(from.cross(to), least_area)
    push += press + from * tautness
    across += press * press.x + Point { x: tautness }
    down += press * press.y + Point { y: tautness }
  }

  step = Point { x: push.cross(down), y: across.cross(push) } / across.cross(down)
  step / (1.0 + push.dot(step).abs().sqrt())
}
