// What it means for walls to fit together as a flat foam's do.
import ./walls { Name, Region, Wall }

// The walls divide a flat frame into just these bubbles. The last bubble has a single wall.
pub spec fn fill_frame(walls: [Wall], bubbles: Map<Name, Int>) -> Bool {
  // This is Euler's formula. It rules out a foam that could only be drawn on a doughnut.
  is_flat = walls.size == 3 * (bubbles.size - 1)

  (every bubble: Name { bubbles.has(bubble) == has_a_wall(walls, bubble) })
    and has_a_wall(walls, none)
    and if bubbles.size == 1 { walls.size == 1 } else { is_mesh(walls) and is_flat }
}

pub spec fn has_a_wall(walls: [Wall], region: Region) -> Bool {
  opaque

  any wall in walls { wall.borders(region) }
}

// Three walls meet at each junction.
pub spec fn is_mesh(walls: [Wall]) -> Bool {
  is_net(walls) and every junction: Int { walls_at(walls, junction) is 0 | 3 }
}

// This much holds even in the middle of a pop, when some junctions have just two walls.
pub spec fn is_net(walls: [Wall]) -> Bool {
  (every wall in walls { wall.from != wall.to and wall.right != wall.left })
    and outlines_close(walls)
    and (every region: Region { has_one_outline(walls, region) })
    and is_one_piece(walls)
}

// A walk round a region never comes to a dead end.
pub spec fn outlines_close(walls: [Wall]) -> Bool {
  every region: Region {
    every junction: Int {
      starts(walls, region, junction) == stops(walls, region, junction)
    }
  }
}

// A walk round the region passes all of its junctions. That is, a group of junctions that the walk
// never leaves has all of them or none.
pub spec fn has_one_outline(walls: [Wall], region: Region) -> Bool {
  opaque

  every group: SpecSet<Int> {
    if stays_in(walls, region, group) { is_all_or_none(walls, region, group) }
  }
}

pub spec fn stays_in(walls: [Wall], region: Region, group: SpecSet<Int>) -> Bool {
  every wall in walls {
    if wall.borders(region) and group.has(wall.start(region)) { group.has(wall.stop(region)) }
  }
}

pub spec fn is_all_or_none(walls: [Wall], region: Region, group: SpecSet<Int>) -> Bool {
  every a in walls {
    every b in walls {
      if a.borders(region) and b.borders(region) {
        group.has(a.start(region)) == group.has(b.stop(region))
      }
    }
  }
}

// Any region can be reached from any other by crossing walls.
pub spec fn is_one_piece(walls: [Wall]) -> Bool {
  opaque

  every group: SpecSet<Region> {
    if is_cut_off(walls, group) {
      every a in walls {
        every b in walls { group.has(a.left) == group.has(b.left) }
      }
    }
  }
}

pub spec fn is_cut_off(walls: [Wall], group: SpecSet<Region>) -> Bool {
  every wall in walls { group.has(wall.left) == group.has(wall.right) }
}

pub fn walls_at(walls: [Wall], junction: Int) -> Int { walls.count(wall => wall.ends_at(junction)) }

pub fn starts(walls: [Wall], region: Region, junction: Int) -> Int {
  walls.count(wall => wall.borders(region) and wall.start(region) == junction)
}

pub fn stops(walls: [Wall], region: Region, junction: Int) -> Int {
  walls.count(wall => wall.borders(region) and wall.stop(region) == junction)
}

// The test that a new foam has to pass.
pub fn fit_together(walls: [Wall], bubbles: Map<Name, Int>) -> Bool {
  claim if result { fill_frame(walls, bubbles) }

  walls.size == 3 * (bubbles.size - 1)
    and walls.all(wall => bubbles.has(wall.left) and bubbles.has(wall.right else wall.left))
    and bubbles.all((bubble, _) => check_outline(walls, bubble))
    and check_outline(walls, none)
    and check_junctions(walls)
    and check_one_piece(walls)
}

fn check_junctions(walls: [Wall]) -> Bool {
  claim if result {
    every wall in walls { wall.from != wall.to and wall.right != wall.left }
  }

  claim if result {
    outlines_close(walls) and every junction: Int { walls_at(walls, junction) is 0 | 3 }
  }

  walls.all(wall => wall.from != wall.to and wall.right != wall.left)
    and walls.all(wall => fits_at(walls, wall, wall.from) and fits_at(walls, wall, wall.to))
}

fn fits_at(walls: [Wall], wall: Wall, junction: Int) -> Bool {
  walls_at(walls, junction) == 3
    and starts(walls, wall.left, junction) == stops(walls, wall.left, junction)
    and starts(walls, wall.right, junction) == stops(walls, wall.right, junction)
}

fn check_outline(walls: [Wall], region: Region) -> Bool {
  claim if result { has_a_wall(walls, region) and has_one_outline(walls, region) }

  outline = walls.filter(wall => wall.borders(region))
  not outline.is_empty()
    and all_lead_to_all(outline.map(wall => (wall.start(region), wall.stop(region))))
}

fn check_one_piece(walls: [Wall]) -> Bool {
  claim if result { is_one_piece(walls) }

  rightward = walls.map(wall => (some(wall.left), wall.right))
  leftward = walls.map(wall => (wall.right, some(wall.left)))
  all_lead_to_all(rightward + leftward)
}

// Whether these one-way steps lead from each place that they name to every other.
fn all_lead_to_all<Place: Key + Copy>(steps: [(Place, Place)]) -> Bool {
  claim every group: SpecSet<Place> {
    if result and never_leave(steps, group) {
      every a in steps {
        every b in steps { group.has(a.0) == group.has(b.1) }
      }
    }
  }

  (hub, _) = steps.first() else return true
  var after_hub: List<Place> = [hub], before_hub: List<Place> = [hub]
  for _ in 0..steps.size {
    invariant lead_through(steps, hub, before_hub, after_hub)

    for (from, to) in steps {
      if after_hub.has(from) and not after_hub.has(to) { after_hub.push(to) }
      if before_hub.has(to) and not before_hub.has(from) { before_hub.push(from) }
    }

    if steps.all(((from, to)) => after_hub.has(from) and before_hub.has(to)) { return true }
  }

  false
}

spec fn lead_through<Place: Key>(
  steps: [(Place, Place)],
  hub: Place,
  sources: [Place],
  targets: [Place],
) -> Bool {
  every group: SpecSet<Place> {
    if never_leave(steps, group) {
      if group.has(hub) {
        every place in targets { group.has(place) }
      } else {
        every place in sources { not group.has(place) }
      }
    }
  }
}

spec fn never_leave<Place: Key>(steps: [(Place, Place)], group: SpecSet<Place>) -> Bool {
  every step in steps {
    if group.has(step.0) { group.has(step.1) }
  }
}
