// The sentences that the page says about a foam.
import ./foam { Foam }
import ./turn { Event, Pop }
import ./walls { Name }

pub fn puffs(count: Int) -> Text { count.with_noun("puff", "puffs") }

pub fn sides(count: Int) -> Text { count.with_noun("side", "sides") }

pub fn about_bubble(foam: Foam, bubble: Name) -> Text {
  place = if foam.is_floating(bubble) { "floating" } else { "on the wire" }
  "{bubble}: {puffs(foam.air_in(bubble))}, {sides(foam.sides_of(bubble))}, {place}"
}

pub fn pops(count: Int) -> Text { count.with_noun("pop", "pops") }

pub fn about_floating(counts: [Int]) -> Text {
  bubbles = counts.size.with_noun("floating bubble", "floating bubbles")
  "{bubbles}, with {listed_sides(counts)}"
}

pub fn about_air(air: Int, floating: Int) -> Text {
  if floating == 1 {
    "It must hold {puffs(air)}"
  } else {
    "They must hold {puffs(air)} between them"
  }
}

// Their sides matter only once the right number of bubbles are floating.
pub fn about_progress(counts: [Int], wanted: Int) -> Text {
  if counts.is_empty() { return "no floating bubbles" }
  if counts.size != wanted { return "{counts.size} floating" }
  "{counts.size} floating, with {listed_sides(counts)}"
}

fn listed_sides(counts: [Int]) -> Text { "{listed(counts.map(count => "{count}"))} sides" }

// `joined` is the foam just after the pop.
pub fn about_pop(joined: Foam, pop: Pop, emptied: [Name]) -> Text {
  size = "{puffs(joined.air_in(pop.kept))} and {sides(joined.sides_of(pop.kept))}"
  names = listed(emptied.map(name => "{name}"))
  vanishing = if emptied.is_empty() { "" } else { " {names} would vanish." }
  "{pop.kept} and {pop.lost} would join, with {size}.{vanishing}"
}

pub fn about_chain(more_vanishing: Int) -> Text {
  if more_vanishing == 0 { return "Then the rest would trade again." }
  "Then the rest would trade again, and {more_vanishing} more would vanish."
}

pub fn about_turn(events: [Event]) -> Text {
  var joined = "", leaked = 0, gone = List<Text>()
  for event in events {
    match event {
      :popped(pop) => joined = "{pop.lost} joined {pop.kept}"
      :traded(leaks) => leaked += leaks.size
      :vanished(bubble, _) => gone.push("{bubble}")
    }
  }

  leaking = if leaked == 0 { "nothing" } else { puffs(leaked) }
  vanishing = if gone.is_empty() { "" } else { " {listed(gone)} vanished." }
  "{joined}, and {leaking} leaked.{vanishing}"
}

fn listed(items: [Text]) -> Text {
  if items.size <= 1 { return items.join("") }
  "{items[..items.size - 1].join(", ")} and {items[items.size - 1]}"
}
