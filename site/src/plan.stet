// A plan is a foam in a form that's easy to write. "A7:BCD B4:*CAD …" says that bubble A holds
// seven puffs and has B, C and D round it, in that order. A star stands for the wire.
import ./foam { Foam }
import ./walls { Name, Wall }

pub const wire = '*'

// No neighbor may come twice in a ring, so that three bubbles are enough to name a junction.
pub data Cell { name: Name, air: Int, ring: List<Name> }

// Plans are written only by this program, so a bad one is a bug.
pub fn read(text: Str) -> List<Cell> {
  text.words().list().map(word => {
    (head, some(ring)) = word.cut(':') else panic("a cell has no ring")
    air = head[1..].to_int() else panic("a cell has no air")
    Cell { name: Char(head[0]), air, ring: ring.bytes.map(letter => Char(letter)) }
  })
}

pub fn write(cells: [Cell]) -> Text {
  cells.map(cell => "{cell.name}{cell.air}:{cell.ring.map(name => "{name}").join("")}").join(" ")
}

pub fn build(cells: [Cell]) -> Foam {
  Foam(walls_of(cells), Map.of(cells, cell => (cell.name, cell.air)))
}

pub fn walls_of(cells: [Cell]) -> List<Wall> {
  var walls = List<Wall>(), junctions = Map<List<Name>, Int>()
  for cell in cells {
    size = cell.ring.size
    for i, neighbor in cell.ring {
      // Both of a film's bubbles list it, and the earlier one builds it.
      if neighbor != wire and neighbor < cell.name { continue }
      from = number(edit junctions, [cell.name, neighbor, cell.ring[(i + size - 1) % size]])
      to = number(edit junctions, [cell.name, neighbor, cell.ring[(i + 1) % size]])
      right: Name? = if neighbor == wire { none } else { neighbor }
      walls.push(Wall { id: walls.size, from, to, left: cell.name, right })
    }
  }

  walls
}

pub fn foam_of(text: Str) -> Foam { build(read(text)) }

// The number of the junction where these three meet.
fn number(edit junctions: Map<List<Name>, Int>, meeting: [Name]) -> Int {
  next = junctions.size
  junctions.get_or_insert(meeting.sorted(), next)
}
