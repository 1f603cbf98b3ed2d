part of rewiring

// Taking a film out of a mesh leaves a net, with just two walls at each of the film's ends.

spec fn handed(walls: [Wall], kept: Name, lost: Name) -> [Wall] {
  walls.filter(wall => not wall.parts(kept, lost)).map(wall => renamed(wall, kept, lost))
}

// `film` is the only one between the two bubbles, and `rest` has all the other walls, renamed.
spec fn is_hand_over(walls: [Wall], film: Wall, kept: Name, lost: Name, rest: [Wall]) -> Bool {
  is_mesh(walls)
    and walls.has(film)
    and (every wall in walls { wall.parts(kept, lost) == (wall == film) })
    and (every wall in walls { wall == film or rest.has(renamed(wall, kept, lost)) })
    and (every wall in rest {
      any was in walls { was != film and wall == renamed(was, kept, lost) }
    })
}

proof fn hand_over_leaves_two_bends(
  walls: [Wall],
  film: Wall,
  kept: Name,
  lost: Name,
  rest: [Wall],
) {
  require is_mesh(walls), films_between(walls, kept, lost) == 1
  require walls.has(film), film.parts(kept, lost), rest == handed(walls, kept, lost)
  claim is_net(rest) and rest.size == walls.size - 1
  claim every wall in walls { wall.parts(kept, lost) == (wall == film) }
  claim every junction: Int {
    walls_at(rest, junction) == if film.ends_at(junction) { 2 } else { walls_at(walls, junction) }
  }

  claim every a: Region {
    every b: Region {
      adjoin(rest, a, b) == adjoin_once_joined(walls, kept, lost, a, b)
    }
  }

  claim sides(rest, kept) == sides(walls, kept) + sides(walls, lost) - 2
  claim ends_on(rest, film, kept) == 2
  claim every other: Name {
    if other != kept and other != lost {
      sides(rest, other) == sides(walls, other)
        and ends_on(rest, film, other) == ends_on(walls, film, other)
    }
  }

  hand_over_keeps_neighbors(walls, film, kept, lost, rest)
  hand_over_keeps_one_piece(walls, film, kept, lost, rest)
  hand_over_closes_outlines(walls, kept, lost)
  hand_over_keeps_counts(walls, film, kept, lost)
  prove every region: Region { has_one_outline(rest, region) } by {
    prove every group: SpecSet<Int> {
      if stays_in(rest, region, group) { is_all_or_none(rest, region, group) }
    } by {
      if region == kept {
        outlines_merge(walls, film, kept, lost, rest, group)
      } else {
        outline_is_kept(walls, film, kept, lost, rest, region, group)
      }
    }
  }
}

proof fn hand_over_keeps_counts(walls: [Wall], film: Wall, kept: Name, lost: Name) {
  require kept != lost, every wall in walls { wall.parts(kept, lost) == (wall == film) }

  spec rest = handed(walls, kept, lost)
  spec films = films_between(walls, kept, lost)
  claim rest.size == walls.size - films
  claim every junction: Int {
    walls_at(rest, junction)
      == walls_at(walls, junction) - if film.ends_at(junction) { films } else { 0 }
  }

  claim sides(rest, kept) == sides(walls, kept) + sides(walls, lost) - 2 * films
  claim every other: Name {
    other == kept or other == lost or sides(rest, other) == sides(walls, other)
  }
}

proof fn hand_over_closes_outlines(walls: [Wall], kept: Name, lost: Name) {
  require is_net(walls), kept != lost
  claim outlines_close(handed(walls, kept, lost))

  prove every region: Region {
    every junction: Int { surplus(handed(walls, kept, lost), region, junction) == 0 }
  } by {
    surpluses_add(walls, kept, lost, region, junction)
  }
}

spec fn surplus(walls: [Wall], region: Region, junction: Int) -> Int {
  starts(walls, region, junction) - stops(walls, region, junction)
}

proof fn surpluses_add(walls: [Wall], kept: Name, lost: Name, region: Region, junction: Int) {
  require kept != lost, every wall in walls { wall.right != wall.left }
  claim surplus(handed(walls, kept, lost), region, junction)
    == if region == kept {
      surplus(walls, kept, junction) + surplus(walls, lost, junction)
    } else if region == lost {
      0
    } else {
      surplus(walls, region, junction)
    }
}

proof fn hand_over_keeps_neighbors(
  walls: [Wall],
  film: Wall,
  kept: Name,
  lost: Name,
  rest: [Wall],
) {
  require is_hand_over(walls, film, kept, lost, rest)
  claim every a: Region {
    every b: Region {
      adjoin(rest, a, b) == adjoin_once_joined(walls, kept, lost, a, b)
    }
  }

  claim ends_on(rest, film, kept) == 2
  claim every other: Name {
    other == kept or other == lost or ends_on(rest, film, other) == ends_on(walls, film, other)
  }

  has_a_third(walls, film.from, film.left, film.right)
  has_a_third(walls, film.to, film.right, film.left)
}

proof fn hand_over_keeps_one_piece(
  walls: [Wall],
  film: Wall,
  kept: Name,
  lost: Name,
  rest: [Wall],
) {
  require is_hand_over(walls, film, kept, lost, rest)
  claim is_one_piece(rest)

  prove every group: SpecSet<Region> {
    if is_cut_off(rest, group) {
      every wall in rest { group.has(wall.left) == group.has(kept) }
    }
  } by {
    wider = if group.has(kept) { group.with_key(lost) } else { group.without(lost) }
    prove is_cut_off(walls, wider)
  }
}

proof fn outline_is_kept(
  walls: [Wall],
  film: Wall,
  kept: Name,
  lost: Name,
  rest: [Wall],
  region: Region,
  group: SpecSet<Int>,
) {
  require is_hand_over(walls, film, kept, lost, rest), region != kept, stays_in(rest, region, group)
  claim is_all_or_none(rest, region, group)

  if region != lost {
    prove stays_in(walls, region, group) and has_one_outline(walls, region)
  }
}

// The walks round the two bubbles went along the film in opposite directions. So it can't have led
// both of them out of the group.
proof fn outlines_merge(
  walls: [Wall],
  film: Wall,
  kept: Name,
  lost: Name,
  rest: [Wall],
  group: SpecSet<Int>,
) {
  require is_hand_over(walls, film, kept, lost, rest), stays_in(rest, kept, group)
  claim is_all_or_none(rest, kept, group)

  prove has_one_outline(walls, kept) and has_one_outline(walls, lost)
  prove stays_in(walls, kept, group)
    or (group.has(film.start(kept)) and not group.has(film.stop(kept)))
  prove stays_in(walls, lost, group)
    or (group.has(film.start(lost)) and not group.has(film.stop(lost)))

  // One of the two outlines is then wholly in the group or out of it, and so is the film.
  prove group.has(film.from) == group.has(film.to)
}

proof fn only_one_is_lost(walls: [Wall], film: Wall, kept: Name, lost: Name, after: [Wall]) {
  require is_mesh(walls), walls.has(film), film.parts(kept, lost)
  require every a: Region {
    every b: Region {
      adjoin(after, a, b) == adjoin_once_joined(walls, kept, lost, a, b)
    }
  }

  claim every region: Region {
    has_a_wall(after, region) == (region != lost and has_a_wall(walls, region))
  } by {
    has_a_third(walls, film.from, film.left, film.right)
    prove adjoin(after, kept, next_round(walls, film.from, film.right))
    if walls.first_where(it => it.borders(region)) is some(wall) {
      now = renamed(wall, kept, lost)
      prove wall.parts(kept, lost) or adjoin(after, now.left, now.right)
    }

    if after.first_where(it => it.borders(region)) is some(wall) {
      prove adjoin(after, wall.left, wall.right)
    }
  }
}
