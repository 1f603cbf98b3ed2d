// How the walls of a foam are connected. Nothing here has a position.

// A bubble is named by a capital letter.
pub type Name = Char

// A bubble, or none for the open air outside the wire.
pub type Region = Name?

// A wall runs between two numbered junctions, and three walls meet at each junction. It's a soap
// film if it has a bubble on both hands, and a stretch of the wire if it has none on its right.
pub data Wall { key id: Int, from: Int, to: Int, left: Name, right: Name? }

pub fn Wall.is_film(self) -> Bool { @right is not none }

pub fn Wall.bounds(self, bubble: Name) -> Bool { @left == bubble or @right == bubble }

pub fn Wall.parts(self, a: Name, b: Name) -> Bool {
  (@left == a and @right == b) or (@left == b and @right == a)
}

pub fn Wall.ends_at(self, junction: Int) -> Bool { @from == junction or @to == junction }

pub fn Wall.borders(self, region: Region) -> Bool { region == @left or region == @right }

// Where a walk round a region comes onto this wall, and where it leaves it. The walk keeps the
// region on its left.
pub fn Wall.start(self, region: Region) -> Int {
  if region == @left { @from } else { @to }
}

pub fn Wall.stop(self, region: Region) -> Int {
  if region == @left { @to } else { @from }
}

// A stretch of the wire counts as a side, just as a film does.
pub fn sides(walls: [Wall], bubble: Name) -> Int { walls.count(wall => wall.bounds(bubble)) }

pub fn films_between(walls: [Wall], a: Name, b: Name) -> Int {
  walls.count(wall => wall.parts(a, b))
}

// Takes out the film between two bubbles, and gives the other walls of `lost` to `kept`.
pub fn without_film(walls: [Wall], kept: Name, lost: Name) -> List<Wall> {
  film = walls.first_where(wall => wall.parts(kept, lost)) else panic("the bubbles don't touch")
  var rest = walls.filter(wall => not wall.parts(kept, lost))
  for edit wall in rest {
    if wall.left == lost { wall.left = kept }
    if wall.right == lost { wall.right = kept }
  }

  splice(edit rest, film.from)
  splice(edit rest, film.to)
  rest
}

// Where a film has gone, the two walls that are left at its junction become one. After the last
// film, the wire is a single wall that meets itself, and so there's nothing to splice.
fn splice(edit walls: List<Wall>, junction: Int) {
  first = walls.find_where(wall => wall.ends_at(junction)) else return
  second = walls.find_last_where(wall => wall.ends_at(junction)) else return
  if first == second { return }

  other = walls.remove(second)
  far_end = if other.from == junction { other.to } else { other.from }
  edit longer = walls[first]
  if longer.to == junction { longer.to = far_end } else { longer.from = far_end }
}
