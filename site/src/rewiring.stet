// What a pop does to the walls.
import ./corners { has_a_third, has_spoke, is_corner, next_round, leaves }
import ./mesh {
  has_a_wall, has_one_outline, is_all_or_none, is_cut_off, is_mesh, is_net, is_one_piece,
  outlines_close, starts, stays_in, stops, walls_at,
}
import ./walls { Name, Region, Wall, adjoin, ends_on, films_between, has_corner_at, sides }

part proofs/handing_over, proofs/splicing

// Takes out the film between two bubbles, and gives the other walls of `lost` to `kept`.
pub fn without_film(walls: [Wall], kept: Name, lost: Name) -> List<Wall> {
  proved require is_mesh(walls) and walls.size >= 3 and walls.size != 4
  proved require films_between(walls, kept, lost) == 1
  claim if walls.size == 3 {
    result.size == 1
  } else {
    result.size == walls.size - 3 and is_mesh(result)
  }

  claim if walls.all_distinct(wall => wall.id) { result.all_distinct(wall => wall.id) }
  claim every region: Region {
    has_a_wall(result, region) == (region != lost and has_a_wall(walls, region))
  }

  claim every a: Region {
    every b: Region {
      adjoin(result, a, b) == adjoin_once_joined(walls, kept, lost, a, b)
    }
  }

  claim if walls.size > 3 {
    sides(result, kept) == sides(walls, kept) + sides(walls, lost) - 4
  }

  claim every popped in walls {
    every other: Name {
      if walls.size > 3 and popped.parts(kept, lost) and other != kept and other != lost {
        sides(result, other) == sides(walls, other) - ends_on(walls, popped, other)
      }
    }
  }

  film = walls.first_where(wall => wall.parts(kept, lost)) else panic("the bubbles don't touch")
  var rest = handed_over(walls, kept, lost)
  proof hand_over_leaves_two_bends(walls, film, kept, lost, rest)
  splice(edit rest, film.from)
  splice(edit rest, film.to)
  proof only_one_is_lost(walls, film, kept, lost, rest)
  rest
}

// The joined bubble has the neighbors of both, and all other regions touch just as they did.
pub spec fn adjoin_once_joined(
  walls: [Wall],
  kept: Name,
  lost: Name,
  a: Region,
  b: Region,
) -> Bool {
  a != b
    and a != lost
    and b != lost
    and (adjoin(walls, a, b)
      or (a == kept and adjoin(walls, lost, b))
      or (b == kept and adjoin(walls, a, lost)))
}

fn handed_over(walls: [Wall], kept: Name, lost: Name) -> List<Wall> {
  claim result == handed(walls, kept, lost)

  walls.filter(wall => not wall.parts(kept, lost)).map(wall => renamed(wall, kept, lost))
}

fn renamed(wall: Wall, kept: Name, lost: Name) -> Wall {
  Wall {
    ..wall,
    left: if wall.left == lost { kept } else { wall.left },
    right: if wall.right == lost { kept } else { wall.right },
  }
}

// Where a film has gone, the two walls that are left at its junction become one. After the last
// film, the wire is a single wall that meets itself, and so there's nothing to splice.
fn splice(edit walls: List<Wall>, junction: Int) {
  proved require walls.size == 1 or (is_net(walls) and walls_at(walls, junction) == 2)
  proved require every other: Int { walls_at(walls, other) <= 3 }
  claim walls.size == max(old walls.size - 1, 1)
  claim if (old walls).all_distinct(wall => wall.id) { walls.all_distinct(wall => wall.id) }
  claim every a: Region {
    every b: Region { adjoin(walls, a, b) == adjoin(old walls, a, b) }
  }

  claim if walls.size > 1 { is_net(walls) and lacks_just(walls, old walls, junction) }

  first = walls.find_where(wall => wall.ends_at(junction)) else return
  second = walls.find_last_where(wall => wall.ends_at(junction)) else return
  if first == second { return }

  proof splice_is_sound(walls, junction, first, second)
  other = walls.remove(second)
  walls[first] = extended(walls[first], other, junction)
}

fn extended(wall: Wall, other: Wall, junction: Int) -> Wall {
  end = far_end(other, junction)
  if wall.to == junction { Wall { ..wall, to: end } } else { Wall { ..wall, from: end } }
}

fn far_end(wall: Wall, junction: Int) -> Int {
  if wall.from == junction { wall.to } else { wall.from }
}
