// The sentences that the page says about a foam.
import ./foam { Foam }
import ./walls { Name }

pub fn puffs(count: Int) -> Text { count.with_noun("puff", "puffs") }

pub fn sides(count: Int) -> Text { count.with_noun("side", "sides") }

pub fn about_bubble(foam: Foam, bubble: Name) -> Text {
  place = if foam.is_floating(bubble) { "floating" } else { "on the wire" }
  "{bubble}: {puffs(foam.air_in(bubble))}, {sides(foam.sides_of(bubble))}, {place}"
}
