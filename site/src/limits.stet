// The limits on a puzzle that a player makes, and the reasons for refusing one.
import ./foam { Foam }
import ./goal { Goal }
import ./walls { Name, Wall, films_between }

pub const fewest_bubbles = 4
pub const most_bubbles = 13
pub const most_puffs = 30
pub const most_floating = 3
pub const most_goal_sides = 12
pub const most_goal_air = 390
pub const most_on_wire = 12
pub const longest_title = 24

pub type Refusal =
  | too_few_bubbles
  | too_many_bubbles
  | bad_air(bubble: Name, puffs: Int)
  | two_stretches(bubble: Name)
  | too_few_sides(bubble: Name)
  | several_films(a: Name, b: Name)
  | not_a_foam
  | too_small_to_split(bubble: Name)
  | no_such_part
  | not_a_number
  | bad_floating
  | bad_goal_air
  | bad_on_wire
  | bad_title

// These three have the README's figures written out, so that a slip in a constant can't hide.
pub spec fn is_allowed_foam(foam: Foam) -> Bool {
  4 <= foam.air.size <= 13 and every bubble, puffs in foam.air {
    1 <= puffs <= 30
      and foam.sides_of(bubble) >= 3
      and stretches(foam.walls, bubble) <= 1
      and every other, _ in foam.air { films_between(foam.walls, bubble, other) <= 1 }
  }
}

pub spec fn is_allowed_goal(goal: Goal) -> Bool {
  1 <= goal.floating.size <= 3
    and (every sides in goal.floating { 2 <= sides <= 12 })
    and (if goal.air is some(air) { 1 <= air <= 390 })
    and (if goal.on_wire is some(count) { 2 <= count <= 12 })
}

pub spec fn is_allowed_title(title: Str) -> Bool { 1 <= title.char_count() <= 24 }

fn stretches(walls: [Wall], bubble: Name) -> Int {
  walls.count(wall => wall.left == bubble and wall.right is none)
}

// One edit often breaks several limits, so those that are easiest to see come first.
pub fn check_foam(foam: Foam) {
  claim succeeds == is_allowed_foam(foam)

  check_count(foam.air.size)
  for bubble, puffs in foam.air { check_air(bubble, puffs) }
  for bubble, _ in foam.air {
    if stretches(foam.walls, bubble) > 1 { fail Refusal.two_stretches(bubble) }
  }

  for bubble, _ in foam.air {
    if foam.sides_of(bubble) < 3 { fail Refusal.too_few_sides(bubble) }
  }

  for a, _ in foam.air {
    for b, _ in foam.air {
      if films_between(foam.walls, a, b) > 1 { fail Refusal.several_films(a, b) }
    }
  }
}

pub fn check_count(bubbles: Int) {
  if bubbles < fewest_bubbles { fail Refusal.too_few_bubbles }
  if bubbles > most_bubbles { fail Refusal.too_many_bubbles }
}

pub fn check_air(bubble: Name, puffs: Int) {
  if not (1 <= puffs <= most_puffs) { fail Refusal.bad_air(bubble, puffs) }
}

pub fn check_goal(goal: Goal) {
  claim succeeds == is_allowed_goal(goal)

  if not (1 <= goal.floating.size <= most_floating) { fail Refusal.bad_floating }
  if not goal.floating.all(sides => 2 <= sides <= most_goal_sides) { fail Refusal.bad_floating }
  if goal.air is some(air) and not (1 <= air <= most_goal_air) { fail Refusal.bad_goal_air }
  if goal.on_wire is some(count) and not (2 <= count <= most_on_wire) { fail Refusal.bad_on_wire }
}

pub fn check_title(title: Str) {
  claim succeeds == is_allowed_title(title)

  if not (1 <= title.char_count() <= longest_title) { fail Refusal.bad_title }
}
