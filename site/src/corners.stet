// A lemma about a mesh: just three regions meet at each junction.
import ./mesh { is_mesh, starts, stops, walls_at }
import ./walls { Region, Wall }

// The wall leads away from the junction, with these regions on the left and the right.
pub spec fn leaves(wall: Wall, junction: Int, left: Region, right: Region) -> Bool {
  (wall.from == junction and left == wall.left and right == wall.right)
    or (wall.to == junction and left == wall.right and right == wall.left)
}

pub spec fn has_spoke(walls: [Wall], junction: Int, left: Region, right: Region) -> Bool {
  any wall in walls { leaves(wall, junction, left, right) }
}

// These three lie round the junction, in this order, and nothing else does.
pub spec fn is_corner(walls: [Wall], junction: Int, a: Region, b: Region, c: Region) -> Bool {
  a != b
    and b != c
    and c != a
    and has_spoke(walls, junction, a, b)
    and has_spoke(walls, junction, b, c)
    and has_spoke(walls, junction, c, a)
    and every wall in walls {
      if wall.ends_at(junction) {
        leaves(wall, junction, a, b) or leaves(wall, junction, b, c) or leaves(wall, junction, c, a)
      }
    }
}

// The region that comes after this one, on the way round a junction.
pub spec fn next_round(walls: [Wall], junction: Int, region: Region) -> Region {
  opaque

  claim every other: Region {
    if has_spoke(walls, junction, region, other) { has_spoke(walls, junction, region, result) }
  }

  wall = walls.first_where(
    it => leaves(it, junction, region, it.left) or leaves(it, junction, region, it.right)
  ) else return none
  if region == wall.left { wall.right } else { wall.left }
}

pub proof fn has_a_third(walls: [Wall], junction: Int, a: Region, b: Region) {
  require is_mesh(walls), has_spoke(walls, junction, a, b)
  claim is_corner(walls, junction, a, b, next_round(walls, junction, b))

  c = next_round(walls, junction, b)
  goes_on(walls, junction, b, c)
  here = walls.filter(wall => wall.ends_at(junction))
  prove walls_at(walls, junction) == 3
  prove here == [here[0], here[1], here[2]]
  prove every region: Region {
    starts(here, region, junction) == starts(walls, region, junction)
  }

  prove every region: Region {
    stops(here, region, junction) == stops(walls, region, junction)
  }

  three_make_a_ring(here[0], here[1], here[2], junction, a, b, c)
}

proof fn goes_on(walls: [Wall], junction: Int, a: Region, b: Region) {
  require is_mesh(walls), has_spoke(walls, junction, a, b)
  claim has_spoke(walls, junction, b, next_round(walls, junction, b))

  prove stops(walls, b, junction) > 0
}

proof fn three_make_a_ring(
  x: Wall,
  y: Wall,
  z: Wall,
  junction: Int,
  a: Region,
  b: Region,
  c: Region,
) {
  require every wall in [x, y, z] {
    wall.ends_at(junction) and wall.from != wall.to and wall.right != wall.left
  }

  require every region: Region {
    starts([x, y, z], region, junction) == stops([x, y, z], region, junction)
  }

  require has_spoke([x, y, z], junction, a, b), has_spoke([x, y, z], junction, b, c)
  claim is_corner([x, y, z], junction, a, b, c)

  prove every region: Region {
    flow(x, region, junction) + flow(y, region, junction) + flow(z, region, junction) == 0
  } by {
    prove starts([x, y, z], region, junction) == stops([x, y, z], region, junction)
  }
}

spec fn flow(wall: Wall, region: Region, junction: Int) -> Int {
  Int(wall.borders(region) and wall.start(region) == junction)
    - Int(wall.borders(region) and wall.stop(region) == junction)
}
