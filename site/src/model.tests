// The rules written a second way, for the tests to compare with. It has no walls or junctions, only
// the ring of neighbors round each bubble.
import ./goal { Goal }
import ./plan { Cell, wire }
import ./walls { Name }

pub data Model { rings: Map<Name, List<Name>>, air: Map<Name, Int> }

pub fn Model.new(cells: [Cell]) -> Model {
  Model {
    rings: Map.of(cells, cell => (cell.name, cell.ring)),
    air: Map.of(cells, cell => (cell.name, cell.air)),
  }
}

pub fn Model.names(self) -> List<Name> { @rings.keys().sorted() }

pub fn Model.ring(self, name: Name) -> List<Name> { @rings.get(name) else [] }

pub fn Model.can_join(self, a: Name, b: Name) -> Bool { @ring(a).count(name => name == b) == 1 }

pub data Round { leaked: Int, emptied: List<Name> }

pub fn Model.pop(edit self, a: Name, b: Name) -> ignorable List<Round> {
  @join(min(a, b), max(a, b))
  var rounds = List<Round>()
  loop {
    leaked = @trade()
    emptied = @names().filter(name => @air.get(name) == 0)
    rounds.push(Round { leaked, emptied })
    if emptied.is_empty() { return rounds }
    for name in emptied {
      @join(@by_rank(@names().filter(other => @can_join(name, other)))[0], name)
    }
  }
}

fn Model.by_rank(self, names: [Name]) -> List<Name> {
  names.sorted().sorted_by(name => -@ring(name).size)
}

fn Model.trade(edit self) -> Int {
  var leaked = 0
  for name, puffs in copy @air {
    takers = @by_rank(@ring(name).filter(other => @ring(other).size > @ring(name).size))
    for taker in takers[..min(puffs, takers.size)] {
      @air.get_or_insert(name, 0) -= 1
      @air.get_or_insert(taker, 0) += 1
      leaked += 1
    }
  }

  leaked
}

pub fn Model.join(edit self, kept: Name, lost: Name) {
  @rings[kept] = opened_at(@ring(kept), lost) + opened_at(@ring(lost), kept)
  _ = @rings.swap_remove(lost)
  puffs = @air.swap_remove(lost) else 0
  @air.get_or_insert(kept, 0) += puffs
  for name in @names() {
    @rings[name] = without_repeats(@ring(name).map(n => if n == lost { kept } else { n }))
  }
}

fn opened_at(ring: [Name], name: Name) -> List<Name> {
  at = ring.find(name) else panic("it isn't in the ring")
  List.filled_by(ring.size - 1, i => ring[(at + 1 + i) % ring.size])
}

// A neighbor that comes twice running is one side.
fn without_repeats(ring: [Name]) -> List<Name> {
  var short = List<Name>()
  for i, name in ring {
    if name != ring[(i + 1) % ring.size] { short.push(name) }
  }

  if short.is_empty() { [wire] } else { short }
}

// The part that lies clockwise from `first` to `second` becomes a new bubble.
pub fn Model.split(edit self, name: Name, first: Name, second: Name) {
  child = "ABCDEFGHIJKLMN".bytes.map(it => Char(it)).filter(it => not @air.has(it))[0]
  onward = opened_at(@ring(name), first)
  at = onward.find(second) else panic("it isn't in the ring")
  @rings[child] = [name, first] + onward[..=at]
  @rings[name] = [child] + onward[at..] + [first]

  // A neighbor sees the bubble's sides in the opposite order.
  for other in [first] + onward[..=at] {
    if other == wire { continue }
    var seen: List<Name> = [child]
    if other == first { seen = [child, name] }
    if other == second { seen = [name, child] }
    @rings[other] = seen + opened_at(@ring(other), name)
  }

  puffs = @air.get(name) else 0
  @air[child] = puffs / 2
  @air[name] = puffs - puffs / 2
}

pub fn Model.is_within_limits(self) -> Bool {
  4 <= @air.size <= 13
    and @air.all((_, puffs) => 1 <= puffs <= 30)
    and @rings.all((_, ring) => ring.size >= 3 and Set.of(ring).size == ring.size)
}

// Each ring begins at the wire, or else at its earliest letter.
pub fn Model.cells(self) -> List<Cell> {
  @names().map(name => {
    first = @ring(name).min() else wire
    Cell { name, air: @air.get(name) else 0, ring: [first] + opened_at(@ring(name), first) }
  })
}

// The floating bubbles' sides and air, and the number of the others.
pub fn Model.arrangement(self) -> Goal {
  floating = @names().filter(name => not @ring(name).has(wire))
  Goal {
    floating: floating.map(name => @ring(name).size).sorted(),
    air: floating.sum(name => @air.get(name) else 0),
    on_wire: @air.size - floating.size,
  }
}

// What each pop that may be made would leave.
pub fn Model.sequels(self) -> List<Model> {
  @names().flat_map(a => @names().filter(b => a < b and @can_join(a, b)).map(b => {
    var next = copy self
    next.pop(a, b)
    next
  }))
}

// It's none if that would take more than `most` pops.
pub fn Model.fewest_pops(self, goal: Goal, most: Int) -> Int? {
  now = @arrangement()
  if now == Goal { ..goal, air: goal.air else now.air, on_wire: goal.on_wire else now.on_wire } {
    return 0
  }

  if most == 0 { return none }
  1 + try @sequels().filter_map(next => next.fewest_pops(goal, most - 1)).min()
}
