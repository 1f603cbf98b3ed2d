// A plan is a foam in a form that's easy to write. "A7:BCD B4:*CAD …" says that bubble A holds
// seven puffs and has B, C and D round it, in clockwise order. A star stands for the wire.
import ./foam { Foam }
import ./mesh { fit_together }
import ./walls { Name, Wall }

pub const wire = '*'

// No neighbor may come twice in a ring, so that three bubbles are enough to name a junction.
pub data Cell { name: Name, air: Int, ring: List<Name> }

// Plans are written only by this program, so a bad one is a bug.
pub fn read(text: Str) -> List<Cell> {
  text.words().list().map(word => {
    (head, some(ring)) = word.cut(':') else panic("a cell has no ring")
    air = head[1..].to_int() else panic("a cell has no air")
    Cell { name: Char(head[0]), air, ring: ring.bytes.map(letter => Char(letter)) }
  })
}

pub fn write(cells: [Cell]) -> Text {
  cells.map(cell => "{cell.name}{cell.air}:{cell.ring.map(name => "{name}").join("")}").join(" ")
}

pub fn build(cells: [Cell]) -> Foam {
  Foam(walls_of(cells), Map.of(cells, cell => (cell.name, cell.air)))
}

// The same for cells from outside, which may be anything. It's none unless they make a flat foam in
// one piece, in which each bubble has just the ring that its cell gives.
pub fn try_build(cells: [Cell]) -> Foam? {
  // So that the total can't overflow.
  proved require cells.size <= 26 and cells.all(cell => cell.air <= 1_000_000)
  claim never panics
  claim if result is some(foam) {
    foam.air.size == cells.size and every cell in cells {
      foam.air.get(cell.name) == cell.air
        and ring_of(foam.walls, cell.name) == from_earliest(cell.ring)
    }
  }

  (walls, air) = (walls_of(cells), Map.of(cells, cell => (cell.name, cell.air)))
  if air.size != cells.size or air.any((_, puffs) => puffs <= 0) { return none }
  if not fit_together(walls, air) { return none }

  // A wall is built from just one of its two cells, so the other could still disagree.
  if not cells.all(cell => from_earliest(cell.ring) == ring_of(walls, cell.name)) { return none }
  proof sum_bounds(air.values(), puffs => puffs, 1, 1_000_000)
  Foam(walls, air)
}

// A foam's plan, in the order of its letters. Foams that are alike have the same one.
pub fn cells_of(foam: Foam) -> List<Cell> {
  claim every bubble: Name {
    if foam.air.has(bubble) {
      any cell in result { cell.name == bubble and cell.air == foam.air_in(bubble) }
    }
  }

  claim result.size == foam.air.size
  claim every cell in result { from_earliest(cell.ring) == ring_of(foam.walls, cell.name) }

  foam.bubbles().map(name => Cell { name, air: foam.air_in(name), ring: ring_of(foam.walls, name) })
}

// What's across each of a bubble's sides, clockwise from the wire or else the earliest letter.
pub fn ring_of(walls: [Wall], bubble: Name) -> List<Name> {
  claim from_earliest(result) == result

  sides = walls.filter(wall => wall.bounds(bubble))
  var ring = List<Name>(), side = sides.first()
  for _ in sides {
    wall = side else break
    ring.push(across(wall, bubble))
    side = sides.first_where(next => next.start(bubble) == wall.stop(bubble))
  }

  from_earliest(ring)
}

pub fn across(side: Wall, bubble: Name) -> Name {
  if side.left == bubble { side.right else wire } else { side.left }
}

fn from_earliest(ring: [Name]) -> List<Name> {
  claim every name in result { result[0] <= name }
  claim if ring.all(name => ring[0] <= name) { result == ring }

  at = ring.find_where(name => ring.all(other => name <= other)) else return []
  ring[at..] + ring[..at]
}

pub fn walls_of(cells: [Cell]) -> List<Wall> {
  var walls = List<Wall>(), junctions = Map<List<Name>, Int>()
  for cell in cells {
    size = cell.ring.size
    for i, neighbor in cell.ring {
      // Both of a film's bubbles list it, and the earlier one builds it.
      if neighbor != wire and neighbor < cell.name { continue }
      from = number(edit junctions, [cell.name, neighbor, cell.ring[(i + size - 1) % size]])
      to = number(edit junctions, [cell.name, neighbor, cell.ring[(i + 1) % size]])
      right: Name? = if neighbor == wire { none } else { neighbor }
      walls.push(Wall { id: walls.size, from, to, left: cell.name, right })
    }
  }

  walls
}

pub fn foam_of(text: Str) -> Foam { build(read(text)) }

// Stretches a new film across a bubble, which is a pop in reverse. It runs from one side to the
// side that's `span` further round. The bubble keeps that part, and the rest goes to `child`, with
// no air.
pub fn divide(edit cells: List<Cell>, at: Int, first_side: Int, span: Int, child: Name) {
  require 0 <= at < cells.size and 0 <= first_side < cells[at].ring.size
  require 0 < span < cells[at].ring.size
  claim never panics
  claim cells.size == old cells.size + 1

  (parent, size) = (cells[at].name, cells[at].ring.size)
  ring = List.filled_by(size, i => cells[at].ring[(first_side + i) % size])

  for edit cell in cells {
    place = cell.ring.find(parent) else continue
    if cell.name == ring[0] { cell.ring.insert(place + 1, child) }
    if cell.name == ring[span] { cell.ring.insert(place, child) }
    if ring[span + 1..].has(cell.name) { cell.ring[place] = child }
  }

  cells[at].ring = ring[..span + 1] + [child]
  cells.push(Cell { name: child, air: 0, ring: ring[span..] + [ring[0], parent] })
}

// The number of the junction where these three meet.
fn number(edit junctions: Map<List<Name>, Int>, meeting: [Name]) -> Int {
  next = junctions.size
  junctions.get_or_insert(meeting.sorted(), next)
}
