// The sentences that the page says about a foam.
import ./foam { Foam }
import ./goal { Goal }
import ./limits { Refusal }
import ./turn { Event, Pop }
import ./verdict { Verdict }
import ./walls { Name, Wall }

pub fn puffs(count: Int) -> Text { count.with_noun("puff", "puffs") }

pub fn sides(count: Int) -> Text { count.with_noun("side", "sides") }

pub fn about_bubble(foam: Foam, bubble: Name) -> Text {
  place = if foam.is_floating(bubble) { "floating" } else { "on the wire" }
  "{bubble}: {puffs(foam.air_in(bubble))}, {sides(foam.sides_of(bubble))}, {place}"
}

pub fn about_wall(wall: Wall) -> Text {
  pop = turn.pop_of(wall) else return "the wire of {wall.left}"
  "the film between {pop.kept} and {pop.lost}"
}

pub fn pops(count: Int) -> Text { count.with_noun("pop", "pops") }

pub fn about_floating(counts: [Int]) -> Text {
  bubbles = counts.size.with_noun("floating bubble", "floating bubbles")
  "{bubbles}, with {listed_sides(counts)}"
}

pub fn about_air(air: Int, floating: Int) -> Text {
  if floating == 1 {
    "It must hold {puffs(air)}"
  } else {
    "They must hold {puffs(air)} between them"
  }
}

// Their sides matter only once the right number of bubbles are floating.
pub fn about_progress(counts: [Int], wanted: Int) -> Text {
  if counts.is_empty() { return "no floating bubbles" }
  if counts.size != wanted { return "{counts.size} floating" }
  "{counts.size} floating, with {listed_sides(counts)}"
}

fn listed_sides(counts: [Int]) -> Text { "{listed(counts.map(count => "{count}"))} sides" }

// `joined` is the foam just after the pop.
pub fn about_pop(joined: Foam, pop: Pop, emptied: [Name]) -> Text {
  size = "{puffs(joined.air_in(pop.kept))} and {sides(joined.sides_of(pop.kept))}"
  names = listed(emptied.map(name => "{name}"))
  vanishing = if emptied.is_empty() { "" } else { " {names} would vanish." }
  "{pop.kept} and {pop.lost} would join, with {size}.{vanishing}"
}

pub fn about_chain(more_vanishing: Int) -> Text {
  if more_vanishing == 0 { return "Then the rest would trade again." }
  "Then the rest would trade again, and {more_vanishing} more would vanish."
}

pub fn about_turn(events: [Event]) -> Text {
  var joined = "", leaked = 0, gone = List<Text>()
  for event in events {
    match event {
      :popped(pop) => joined = "{pop.lost} joined {pop.kept}"
      :traded(leaks) => leaked += leaks.size
      :vanished(bubble, _) => gone.push("{bubble}")
    }
  }

  leaking = if leaked == 0 { "nothing" } else { puffs(leaked) }
  vanishing = if gone.is_empty() { "" } else { " {listed(gone)} vanished." }
  "{joined}, and {leaking} leaked.{vanishing}"
}

pub fn about_goal(goal: Goal) -> Text {
  air = if goal.air is some(count) { ", {puffs(count)}" } else { "" }
  on_wire = if goal.on_wire is some(count) { ", and {count} on the wire" } else { "" }
  "Goal: {about_floating(goal.floating)}{air}{on_wire}."
}

pub fn about_verdict(known: Verdict?) -> Text {
  match known {
    some(:already_met) => "The goal is already met."
    some(:par(par, first_pops, winning)) =>
      "Par is {par}. Of {first_pops} first pops, {winning} can reach it."
    some(:out_of_reach) => "There's no way to the goal in {verdict.highest_par} pops or fewer."
    none => "Thinking…"
  }
}

pub fn about_refusal(reason: Refusal) -> Text {
  match reason {
    :too_few_bubbles => "That would leave three bubbles, and a foam needs at least four."
    :too_many_bubbles => "That would make 14 bubbles, and a foam can have 13 at most."
    :bad_air(bubble, air) => "{bubble} would have {puffs(air)}, and a bubble holds 1 to 30."
    :not_a_number => "A bubble holds a whole number of puffs, from 1 to 30."
    :two_stretches(bubble) => "{bubble} would have two stretches of wire, and can have only one."
    :too_few_sides(bubble) => "{bubble} would have two sides, and a bubble needs at least three."
    :several_films(a, b) => "{min(a, b)} and {max(a, b)} would share more than one film."
    :too_small_to_split(bubble) => "{bubble} has just 1 puff, so one of its parts would have none."
    :no_such_part => "Those aren't two sides of one bubble."
    :not_a_foam => "Those walls wouldn't fit together."
    :bad_floating => "A goal has one to three floating bubbles, of 2 to 12 sides each."
    :bad_goal_air => "A goal can ask for 1 to 390 puffs. Leave it blank for any."
    :bad_on_wire => "A goal can ask for 2 to 12 bubbles on the wire."
    :bad_title => "A title has 1 to 24 characters."
  }
}

// A turn can leave any number of bubbles, where an edit takes away just one.
pub fn about_unfit_foam(reason: Refusal) -> Text {
  why = if reason is :too_few_bubbles {
    "It needs at least four bubbles."
  } else {
    about_refusal(reason)
  }

  "The workshop can't take this foam. {why}"
}

fn listed(items: [Text]) -> Text {
  if items.size <= 1 { return items.join("") }
  "{items[..items.size - 1].join(", ")} and {items[items.size - 1]}"
}
