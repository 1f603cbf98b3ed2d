part of rewiring

// Splicing the two walls at a junction leaves a net.

// Just these two of the net's walls end at the junction.
spec fn is_bend(walls: [Wall], junction: Int, first: Int, second: Int) -> Bool {
  0 <= first < second < walls.size
    and is_net(walls)
    and (every other: Int { walls_at(walls, other) <= 3 })
    and every at, wall in walls { wall.ends_at(junction) == (at == first or at == second) }
}

spec fn spliced(walls: [Wall], junction: Int, first: Int, second: Int) -> [Wall] {
  require 0 <= first < second < walls.size

  walls.without(second).with_item_at(first, extended(walls[first], walls[second], junction))
}

// The two walls have the same regions on the same hands, so each carries on from the other.
spec fn carries_on(wall: Wall, other: Wall, junction: Int) -> Bool {
  leaves(other, junction, wall.left, wall.right) == (wall.to == junction)
    and leaves(other, junction, wall.right, wall.left) == (wall.from == junction)
}

proof fn bend_is_smooth(walls: [Wall], junction: Int, first: Int, second: Int) {
  require is_bend(walls, junction, first, second)
  claim carries_on(walls[first], walls[second], junction)

  (left, right) = (walls[first].left, walls[first].right)
  prove starts(walls, right, junction) == stops(walls, right, junction) > 0
}

proof fn no_loose_end(walls: [Wall], junction: Int) {
  require outlines_close(walls),
    every wall in walls { wall.from != wall.to and wall.right != wall.left }
  claim walls_at(walls, junction) != 1

  if walls.find_where(wall => wall.ends_at(junction)) is some(at) {
    (rest, left) = (walls.without(at), walls[at].left)
    prove starts(walls, left, junction) == stops(walls, left, junction)
    prove starts(rest, left, junction) > 0 or stops(rest, left, junction) > 0
    prove walls_at(rest, junction) > 0
  }
}

// Two walls that met at both ends would be a piece by themselves.
proof fn bend_is_open(walls: [Wall], junction: Int, first: Int, second: Int) {
  require is_bend(walls, junction, first, second), walls.size > 2
  claim far_end(walls[first], junction) != far_end(walls[second], junction)

  bend_is_smooth(walls, junction, first, second)
  wall = walls[first]
  if far_end(wall, junction) == far_end(walls[second], junction) {
    far = far_end(wall, junction)
    rest = walls.without(second).without(first)
    no_loose_end(rest, far)
    prove every at, other in walls {
      other.ends_at(junction) or rest[at - Int(at > first) - Int(at > second)] == other
    }

    prove every other in walls { other.ends_at(junction) or not other.ends_at(far) }

    ends = SpecSet<Int>().with_key(wall.from).with_key(wall.to)
    pair = SpecSet<Region>().with_key(wall.left).with_key(wall.right)
    prove stays_in(walls, wall.left, ends) and stays_in(walls, wall.right, ends)
    prove is_all_or_none(walls, wall.left, ends) and is_all_or_none(walls, wall.right, ends)
    prove every other in walls {
      if other.borders(wall.left) or other.borders(wall.right) { other.ends_at(junction) }
    }

    prove is_cut_off(walls, pair)
    prove every other in walls { pair.has(other.left) }
    prove walls[0].ends_at(junction) and walls[1].ends_at(junction) and walls[2].ends_at(junction)
  }
}

// What `after` has is the walls that were clear of the junction, and `long`.
spec fn replaces(after: [Wall], walls: [Wall], junction: Int, long: Wall) -> Bool {
  after.has(long)
    and (every wall in walls { wall.ends_at(junction) or after.has(wall) })
    and (every wall in after {
      wall == long or (walls.has(wall) and not wall.ends_at(junction))
    })
}

proof fn splice_replaces(walls: [Wall], junction: Int, first: Int, second: Int) {
  require 0 <= first < second < walls.size
  require every at, wall in walls { wall.ends_at(junction) == (at == first or at == second) }
  claim replaces(
    spliced(walls, junction, first, second),
    walls,
    junction,
    extended(walls[first], walls[second], junction),
  )
}

proof fn splice_keeps_outline(
  walls: [Wall],
  junction: Int,
  first: Int,
  second: Int,
  after: [Wall],
  region: Region,
  group: SpecSet<Int>,
) {
  require is_bend(walls, junction, first, second)
  require replaces(after, walls, junction, extended(walls[first], walls[second], junction))
  require stays_in(after, region, group)
  claim is_all_or_none(after, region, group)

  bend_is_smooth(walls, junction, first, second)

  // Put the junction back, on the same side as the one that the walk comes from.
  long = extended(walls[first], walls[second], junction)
  wider = if group.has(long.start(region)) {
    group.with_key(junction)
  } else {
    group.without(junction)
  }

  prove stays_in(walls, region, wider)
  prove is_all_or_none(walls, region, wider)
}

proof fn splice_keeps_one_piece(
  walls: [Wall],
  junction: Int,
  first: Int,
  second: Int,
  after: [Wall],
) {
  require is_bend(walls, junction, first, second)
  require replaces(after, walls, junction, extended(walls[first], walls[second], junction))
  claim is_one_piece(after)

  bend_is_smooth(walls, junction, first, second)
  prove every group: SpecSet<Region> {
    if is_cut_off(after, group) { is_cut_off(walls, group) }
  }
}

proof fn splice_keeps_net(walls: [Wall], junction: Int, first: Int, second: Int) {
  require is_bend(walls, junction, first, second), walls.size > 2
  claim is_net(spliced(walls, junction, first, second))

  after = spliced(walls, junction, first, second)
  bend_is_smooth(walls, junction, first, second)
  bend_is_open(walls, junction, first, second)
  splice_replaces(walls, junction, first, second)
  splice_keeps_one_piece(walls, junction, first, second, after)
  prove outlines_close(after)
  prove every region: Region { has_one_outline(after, region) } by {
    prove every group: SpecSet<Int> {
      if stays_in(after, region, group) { is_all_or_none(after, region, group) }
    } by {
      splice_keeps_outline(walls, junction, first, second, after, region, group)
    }
  }
}

// The junction has gone, and with it a side of each bubble that had a corner there.
spec fn lacks_just(after: [Wall], walls: [Wall], junction: Int) -> Bool {
  (every other: Int {
    walls_at(after, other) == if other == junction { 0 } else { walls_at(walls, other) }
  })
    and (every bubble: Name {
      sides(after, bubble) == sides(walls, bubble) - Int(has_corner_at(walls, bubble, junction))
    })
    and every bubble: Name {
      every other: Int {
        other == junction
          or has_corner_at(after, bubble, other) == has_corner_at(walls, bubble, other)
      }
    }
}

proof fn splice_takes_a_corner(walls: [Wall], junction: Int, first: Int, second: Int) {
  require is_bend(walls, junction, first, second), walls.size > 2
  claim lacks_just(spliced(walls, junction, first, second), walls, junction)

  bend_is_smooth(walls, junction, first, second)
  bend_is_open(walls, junction, first, second)
  splice_replaces(walls, junction, first, second)
}

proof fn splice_is_sound(walls: [Wall], junction: Int, first: Int, second: Int) {
  require is_net(walls),
    walls_at(walls, junction) == 2,
    every other: Int { walls_at(walls, other) <= 3 }
  require 0 <= first < second < walls.size
  require walls[first].ends_at(junction), walls[second].ends_at(junction)

  spec after = spliced(walls, junction, first, second)
  claim every a: Region {
    every b: Region { adjoin(after, a, b) == adjoin(walls, a, b) }
  }

  claim if walls.size > 2 { is_net(after) and lacks_just(after, walls, junction) }

  rest = walls.without(second).without(first)
  prove walls_at(rest, junction) == 0
  prove every at, wall in walls {
    at == first or at == second or rest[at - Int(at > first) - Int(at > second)] == wall
  }

  bend_is_smooth(walls, junction, first, second)
  if walls.size > 2 {
    splice_keeps_net(walls, junction, first, second)
    splice_takes_a_corner(walls, junction, first, second)
  }
}
