// How the walls of a foam are connected. Nothing here has a position.

// A bubble is named by a capital letter.
pub type Name = Char

// A bubble, or none for the open air outside the wire.
pub type Region = Name?

// A wall runs between two numbered junctions, and three walls meet at each junction. It's a soap
// film if it has a bubble on both hands, and a stretch of the wire if it has none on its right.
pub data Wall { key id: Int, from: Int, to: Int, left: Name, right: Name? }

pub fn Wall.is_film(self) -> Bool { @right is not none }

pub fn Wall.bounds(self, bubble: Name) -> Bool { @left == bubble or @right == bubble }

pub fn Wall.parts(self, a: Name, b: Name) -> Bool {
  (@left == a and @right == b) or (@left == b and @right == a)
}

pub fn Wall.ends_at(self, junction: Int) -> Bool { @from == junction or @to == junction }

pub fn Wall.borders(self, region: Region) -> Bool { region == @left or region == @right }

// Where a walk round a region comes onto this wall, and where it leaves it. The walk keeps the
// region on its left.
pub fn Wall.start(self, region: Region) -> Int {
  if region == @left { @from } else { @to }
}

pub fn Wall.stop(self, region: Region) -> Int {
  if region == @left { @to } else { @from }
}

// A stretch of the wire counts as a side, just as a film does.
pub fn sides(walls: [Wall], bubble: Name) -> Int { walls.count(wall => wall.bounds(bubble)) }

pub fn films_between(walls: [Wall], a: Name, b: Name) -> Int {
  walls.count(wall => wall.parts(a, b))
}

// Whether a wall has these two on its two hands.
pub spec fn adjoin(walls: [Wall], a: Region, b: Region) -> Bool {
  any wall in walls {
    (a == wall.left and b == wall.right) or (b == wall.left and a == wall.right)
  }
}

pub spec fn has_corner_at(walls: [Wall], bubble: Name, junction: Int) -> Bool {
  any wall in walls { wall.bounds(bubble) and wall.ends_at(junction) }
}

// How many of a film's two ends are corners of this bubble.
pub spec fn ends_on(walls: [Wall], film: Wall, bubble: Name) -> Int {
  Int(has_corner_at(walls, bubble, film.from)) + Int(has_corner_at(walls, bubble, film.to))
}
