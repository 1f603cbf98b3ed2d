// Why an emptied bubble always has an heir: in a flat foam, each bubble has a neighbor with which
// it shares just one film.
//
// Suppose that some bubble has none. Give the regions heights, so that each one either touches that
// bubble, or has both a lower and a higher neighbor. Then give each junction an owner. A corner of
// the bubble goes to the neighbor that follows it there, and any other junction goes to the middle
// one of its three regions. Now every other bubble owns at least two junctions, and the open air
// owns at least one. That's one more junction than Euler's formula allows.
import ./corners { has_a_third, has_spoke, is_corner, leaves, next_round }
import ./mesh {
  fill_frame, has_a_wall, has_one_outline, is_all_or_none, is_cut_off, is_mesh, stays_in, walls_at,
}
import ./walls { Name, Region, Wall, adjoin, films_between }

pub proof fn has_an_heir(walls: [Wall], bubbles: Map<Name, Int>, bubble: Name) {
  require fill_frame(walls, bubbles), bubbles.size > 1, bubbles.has(bubble)
  claim any heir: Name { films_between(walls, heir, bubble) == 1 }

  if every other: Name { films_between(walls, other, bubble) != 1 } {
    if walls.first_where(it => it.borders(bubble)) is some(wall) {
      ladder = [Rung { region: beyond(wall, bubble), just_above: bubble }]
      climb(walls, bubbles, bubble, ladder)
    }
  }
}

spec fn beyond(wall: Wall, region: Region) -> Region {
  if region == wall.left { wall.right } else { wall.left }
}

// Regions get their heights one at a time, each just above one that already has its own.
spec data Rung { region: Region, just_above: Region }

spec fn height(ladder: [Rung], region: Region) -> Int {
  last = ladder.last() else return 0
  earlier = ladder[..ladder.size - 1]
  if region == last.region {
    2 * height(earlier, last.just_above) + 1
  } else {
    2 * height(earlier, region)
  }
}

spec fn is_placed(bubble: Name, ladder: [Rung], region: Region) -> Bool {
  opaque

  region == bubble or any rung in ladder { rung.region == region }
}

spec fn is_ladder(walls: [Wall], bubble: Name, ladder: [Rung]) -> Bool {
  has_no_ties(bubble, ladder)
    and (any other: Region {
      is_placed(bubble, ladder, other) and adjoin(walls, bubble, other)
    })
    and every region: Region {
      if is_placed(bubble, ladder, region) and region != bubble {
        adjoin(walls, bubble, region) or is_on_slope(walls, bubble, ladder, region)
      }
    }
}

spec fn has_no_ties(bubble: Name, ladder: [Rung]) -> Bool {
  every a: Region {
    every b: Region {
      if is_placed(bubble, ladder, a) and is_placed(bubble, ladder, b) and a != b {
        height(ladder, a) != height(ladder, b)
      }
    }
  }
}

spec fn is_on_slope(walls: [Wall], bubble: Name, ladder: [Rung], region: Region) -> Bool {
  opaque

  any low: Region {
    any high: Region { lies_between(walls, bubble, ladder, region, low, high) }
  }
}

spec fn lies_between(
  walls: [Wall],
  bubble: Name,
  ladder: [Rung],
  region: Region,
  low: Region,
  high: Region,
) -> Bool {
  is_placed(bubble, ladder, low)
    and is_placed(bubble, ladder, high)
    and adjoin(walls, region, low)
    and adjoin(walls, region, high)
    and height(ladder, low) < height(ladder, region) < height(ladder, high)
}

// Where a walk round a region goes from a neighbor that's outside the group to one that's in it.
spec fn is_entry(walls: [Wall], region: Region, group: SpecSet<Region>, wall: Wall) -> Bool {
  wall.borders(region)
    and group.has(beyond(wall, region))
    and not group.has(next_round(walls, wall.start(region), beyond(wall, region)))
}

proof fn walk_enters(
  walls: [Wall],
  region: Region,
  group: SpecSet<Region>,
  inner: Region,
  outer: Region,
) {
  require is_mesh(walls), adjoin(walls, region, inner), adjoin(walls, region, outer)
  require group.has(inner), not group.has(outer)
  claim any wall in walls { is_entry(walls, region, group, wall) }

  if every wall in walls { not is_entry(walls, region, group, wall) } {
    outside = SpecSet.of(walls.map(it => it.from))
      .union(SpecSet.of(walls.map(it => it.to)))
      .filter(junction => not group.has(next_round(walls, junction, region)))
    prove every wall in walls {
      if wall.borders(region) {
        outside.has(wall.start(region)) == not group.has(beyond(wall, region))
      }
    } by {
      follows(walls, wall.start(region), region, beyond(wall, region))
    }

    prove every wall in walls {
      if wall.borders(region) and not group.has(beyond(wall, region)) {
        outside.has(wall.stop(region))
      }
    } by {
      junction = wall.stop(region)
      next = next_round(walls, junction, region)
      has_a_third(walls, junction, beyond(wall, region), region)
      follows(walls, junction, next, beyond(wall, region))
      prove not group.has(next)
    }

    prove stays_in(walls, region, outside) and has_one_outline(walls, region)

    // So the neighbors are all outside the group or all in it, and yet there's one of each.
    prove is_all_or_none(walls, region, outside)
  }
}

proof fn follows(walls: [Wall], junction: Int, a: Region, b: Region) {
  require is_mesh(walls), has_spoke(walls, junction, a, b)
  claim next_round(walls, junction, a) == b

  has_a_third(walls, junction, a, b)
}

proof fn add_rung(
  walls: [Wall],
  bubble: Name,
  ladder: [Rung],
  region: Region,
  low: Region,
  high: Region,
) {
  require is_ladder(walls, bubble, ladder), not is_placed(bubble, ladder, region)
  require is_placed(bubble, ladder, low),
    is_placed(bubble, ladder, high),
    height(ladder, low) < height(ladder, high)
  require adjoin(walls, region, low), adjoin(walls, region, high)

  spec longer = ladder + [Rung { region, just_above: low }]
  claim every other: Region {
    is_placed(bubble, longer, other) == (other == region or is_placed(bubble, ladder, other))
  }

  claim is_ladder(walls, bubble, longer)

  prove every other: Region {
    height(longer, other)
      == if other == region { 2 * height(ladder, low) + 1 } else { 2 * height(ladder, other) }
  }

  prove lies_between(walls, bubble, longer, region, low, high)
}

// Each new region has a junction with two that are placed, and it goes between those.
proof fn climb(walls: [Wall], bubbles: Map<Name, Int>, bubble: Name, ladder: [Rung]) {
  require fill_frame(walls, bubbles), bubbles.size > 1, bubbles.has(bubble)
  require is_ladder(walls, bubble, ladder)
  decreases regions_of(walls).count(region => not is_placed(bubble, ladder, region))
  claim any heir: Name { films_between(walls, heir, bubble) == 1 }

  if walls.first_where(
    it => is_placed(bubble, ladder, it.left) != is_placed(bubble, ladder, it.right)
  ) is some(edge) {
    inner: Region = if is_placed(bubble, ladder, edge.left) { edge.left } else { edge.right }
    placed = SpecSet.of(regions_of(walls)).filter(region => is_placed(bubble, ladder, region))
    prove any other: Region {
      is_placed(bubble, ladder, other) and adjoin(walls, inner, other)
    }

    prove every other: Region {
      if is_placed(bubble, ladder, other) and adjoin(walls, inner, other) {
        any wall in walls { is_entry(walls, inner, placed, wall) }
      }
    } by {
      walk_enters(walls, inner, placed, other, beyond(edge, inner))
    }

    if walls.first_where(it => is_entry(walls, inner, placed, it)) is some(wall) {
      (junction, second) = (wall.start(inner), beyond(wall, inner))
      region = next_round(walls, junction, second)
      has_a_third(walls, junction, inner, second)
      (low, high) = if height(ladder, inner) < height(ladder, second) {
        (inner, second)
      } else {
        (second, inner)
      }

      add_rung(walls, bubble, ladder, region, low, high)
      prove regions_of(walls).has(region)
      climb(walls, bubbles, bubble, ladder + [Rung { region, just_above: low }])
    }
  } else {
    all_are_placed(walls, bubble, ladder)
    count_junctions(walls, bubbles, bubble, ladder)
  }
}

spec fn regions_of(walls: [Wall]) -> [Region] {
  opaque

  claim every wall in walls { result.has(wall.left) and result.has(wall.right) }

  walls.map(wall => some(wall.left)) + walls.map(wall => wall.right)
}

spec fn is_complete(walls: [Wall], bubble: Name, ladder: [Rung]) -> Bool {
  is_mesh(walls) and is_ladder(walls, bubble, ladder) and every wall in walls {
    is_placed(bubble, ladder, wall.left) and is_placed(bubble, ladder, wall.right)
  }
}

proof fn all_are_placed(walls: [Wall], bubble: Name, ladder: [Rung]) {
  require is_mesh(walls), is_ladder(walls, bubble, ladder)
  require every wall in walls {
    is_placed(bubble, ladder, wall.left) == is_placed(bubble, ladder, wall.right)
  }

  claim is_complete(walls, bubble, ladder)

  placed = SpecSet.of(regions_of(walls)).filter(region => is_placed(bubble, ladder, region))
  prove is_cut_off(walls, placed) and placed.has(bubble)
}

spec fn owner(walls: [Wall], bubble: Name, ladder: [Rung], junction: Int) -> Region {
  opaque

  wall = walls.first_where(it => it.ends_at(junction)) else return none
  (a, b) = if wall.from == junction {
    (some(wall.left), wall.right)
  } else {
    (wall.right, some(wall.left))
  }

  pick(bubble, ladder, a, b, next_round(walls, junction, b))
}

spec fn pick(bubble: Name, ladder: [Rung], a: Region, b: Region, c: Region) -> Region {
  if a == bubble { return b }
  if b == bubble { return c }
  if c == bubble { return a }
  (x, y, z) = (height(ladder, a), height(ladder, b), height(ladder, c))
  if (y < x) == (x < z) { a } else if (x < y) == (y < z) { b } else { c }
}

proof fn owner_is_picked(
  walls: [Wall],
  bubble: Name,
  ladder: [Rung],
  junction: Int,
  a: Region,
  b: Region,
) {
  require is_complete(walls, bubble, ladder), has_spoke(walls, junction, a, b)

  spec c = next_round(walls, junction, b)
  claim owner(walls, bubble, ladder, junction) == pick(bubble, ladder, a, b, c)
  claim walls_at(walls, junction) == 3 and adjoin(walls, a, b) and adjoin(walls, a, c)
  claim height(ladder, a) != height(ladder, b) and height(ladder, a) != height(ladder, c)

  has_a_third(walls, junction, a, b)
  follows(walls, junction, a, b)
  follows(walls, junction, c, a)
  prove is_placed(bubble, ladder, a)
    and is_placed(bubble, ladder, b)
    and is_placed(bubble, ladder, c)
  prove pick(bubble, ladder, a, b, c) == pick(bubble, ladder, b, c, a)
  prove pick(bubble, ladder, a, b, c) == pick(bubble, ladder, c, a, b)
}

// Junctions are counted by the ends of walls, of which each has three.
spec fn ends_owned(walls: [Wall], bubble: Name, ladder: [Rung], region: Region) -> Int {
  walls.count(wall => owner(walls, bubble, ladder, wall.from) == region)
    + walls.count(wall => owner(walls, bubble, ladder, wall.to) == region)
}

proof fn owns_both(
  walls: [Wall],
  bubble: Name,
  ladder: [Rung],
  region: Region,
  first: Int,
  second: Int,
) {
  require owner(walls, bubble, ladder, first) == region,
    owner(walls, bubble, ladder, second) == region
  claim ends_owned(walls, bubble, ladder, region)
    >= walls_at(walls, first) + if first == second { 0 } else { walls_at(walls, second) }
}

// A walk round it climbs past its own height at one junction, and comes back down at another.
proof fn slope_owns_two(
  walls: [Wall],
  bubble: Name,
  ladder: [Rung],
  region: Region,
  low: Region,
  high: Region,
) {
  require is_complete(walls, bubble, ladder), region != bubble, not adjoin(walls, bubble, region)
  require lies_between(walls, bubble, ladder, region, low, high)
  claim ends_owned(walls, bubble, ladder, region) >= 6

  lower = SpecSet.of(regions_of(walls)).filter(it => height(ladder, it) < height(ladder, region))
  higher = SpecSet.of(regions_of(walls)).filter(it => height(ladder, it) > height(ladder, region))
  walk_enters(walls, region, lower, low, high)
  walk_enters(walls, region, higher, high, low)
  if walls.first_where(it => is_entry(walls, region, lower, it)) is some(down)
      and walls.first_where(it => is_entry(walls, region, higher, it)) is some(up) {
    owner_is_picked(walls, bubble, ladder, down.start(region), region, beyond(down, region))
    owner_is_picked(walls, bubble, ladder, up.start(region), region, beyond(up, region))
    follows(walls, down.start(region), region, beyond(down, region))
    follows(walls, up.start(region), region, beyond(up, region))
    owns_both(walls, bubble, ladder, region, down.start(region), up.start(region))
  }
}

// It owns the junction at which each of its walls with the bubble starts.
proof fn neighbor_owns_some(walls: [Wall], bubble: Name, ladder: [Rung], region: Region) {
  require is_complete(walls, bubble, ladder), adjoin(walls, bubble, region)
  claim ends_owned(walls, bubble, ladder, region) >= 3
  claim if region is some(name) and films_between(walls, name, bubble) != 1 {
    ends_owned(walls, bubble, ladder, region) >= 6
  }

  if walls.first_where(it => leaves(it, it.start(bubble), bubble, region)) is some(wall) {
    junction = wall.start(bubble)
    owner_is_picked(walls, bubble, ladder, junction, bubble, region)
    owns_both(walls, bubble, ladder, region, junction, junction)
    if walls.first_where(
      it => leaves(it, it.start(bubble), bubble, region) and it.start(bubble) != junction
    ) is some(other) {
      owner_is_picked(walls, bubble, ladder, other.start(bubble), bubble, region)
      owns_both(walls, bubble, ladder, region, junction, other.start(bubble))
    } else if region is some(name) {
      has_one_spoke(walls, junction, bubble, region)
      count_same(walls, it => it.parts(name, bubble), it => leaves(it, junction, bubble, region))
    }
  }
}

proof fn has_one_spoke(walls: [Wall], junction: Int, a: Region, b: Region) {
  require is_mesh(walls), has_spoke(walls, junction, a, b)
  claim spokes(walls, junction, a, b) == 1

  c = next_round(walls, junction, b)
  has_a_third(walls, junction, a, b)
  prove spokes(walls, junction, a, b) > 0
    and spokes(walls, junction, b, c) > 0
    and spokes(walls, junction, c, a) > 0
  prove spokes(walls, junction, a, b)
      + spokes(walls, junction, b, c)
      + spokes(walls, junction, c, a)
    <= walls_at(walls, junction)
}

spec fn spokes(walls: [Wall], junction: Int, a: Region, b: Region) -> Int {
  walls.count(it => leaves(it, junction, a, b))
}

proof fn region_owns_some(walls: [Wall], bubble: Name, ladder: [Rung], region: Region) {
  require is_complete(walls, bubble, ladder), has_a_wall(walls, region), region != bubble
  claim ends_owned(walls, bubble, ladder, region) >= 3
  claim if region is some(name) and films_between(walls, name, bubble) != 1 {
    ends_owned(walls, bubble, ladder, region) >= 6
  }

  if adjoin(walls, bubble, region) {
    neighbor_owns_some(walls, bubble, ladder, region)
  } else {
    prove every low: Region {
      every high: Region {
        if lies_between(walls, bubble, ladder, region, low, high) {
          ends_owned(walls, bubble, ladder, region) >= 6
        }
      }
    } by {
      slope_owns_two(walls, bubble, ladder, region, low, high)
    }
  }
}

proof fn no_end_has_two_owners(walls: [Wall], bubble: Name, ladder: [Rung], names: [Name]) {
  require names.all_distinct(name => name)
  claim names.sum(name => ends_owned(walls, bubble, ladder, name))
      + ends_owned(walls, bubble, ladder, none)
    == walls.count(wall => is_among(owner(walls, bubble, ladder, wall.from), names))
      + walls.count(wall => is_among(owner(walls, bubble, ladder, wall.to), names))

  if names.last() is some(last) {
    earlier = names[..names.size - 1]
    no_end_has_two_owners(walls, bubble, ladder, earlier)
    prove names == earlier + [last]
  }
}

// It's one of these bubbles, or the open air.
spec fn is_among(region: Region, names: [Name]) -> Bool {
  if region is some(name) { names.has(name) } else { true }
}

proof fn count_junctions(walls: [Wall], bubbles: Map<Name, Int>, bubble: Name, ladder: [Rung]) {
  require fill_frame(walls, bubbles),
    bubbles.size > 1,
    bubbles.has(bubble),
    is_complete(walls, bubble, ladder)
  claim any heir: Name { films_between(walls, heir, bubble) == 1 }

  if every other: Name { films_between(walls, other, bubble) != 1 } {
    others = SpecSet.of(bubbles.keys()).without(bubble).keys()
    prove every name in others { ends_owned(walls, bubble, ladder, name) >= 6 } by {
      region_owns_some(walls, bubble, ladder, name)
    }

    region_owns_some(walls, bubble, ladder, none)
    no_end_has_two_owners(walls, bubble, ladder, others)
    prove others.sum(name => ends_owned(walls, bubble, ladder, name)) >= 6 * others.size
  }
}
