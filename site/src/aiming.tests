import random
import ./plan { foam_of }
import ./puzzles
import ./turn { play, possible_pops }

const headings = [Point { x: 1.0 }, Point { x: -1.0 }, Point { y: 1.0 }, Point { y: -1.0 }]

fn reached_by_keys(drawing: Sketch) -> List<Pop> {
  var reached = List<Pop>(), waiting: List<Pop?> = [none]
  while not waiting.is_empty() {
    aim = waiting.remove(0)
    for step in headings.map(it => pop_beyond(drawing, aim, it)) + [pop_after(drawing, aim)] {
      next = step else continue
      if reached.has(next) { continue }
      reached.push(next)
      waiting.push(next)
    }
  }

  reached
}

test "the keys reach every film that can be popped, all through a game" {
  number = each(0..puzzles.all.size)
  var rng = random.new(number), foam = foam_of(puzzles.all[number].plan)
  var drawing = Sketch(foam)
  while rng.choice(possible_pops(foam)) is some(pop) {
    for _ in 0..40 { drawing.smooth(5) }
    expect reached_by_keys(drawing).size == possible_pops(foam).size
    for event in play(edit foam, pop) { drawing.follow(event) }
  }
}
