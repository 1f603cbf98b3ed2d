// The rules written a second way, for the tests to compare with. It has no walls or junctions, only
// the ring of neighbors round each bubble.
import ./plan { Cell, wire }
import ./walls { Name }

pub data Model { rings: Map<Name, List<Name>>, air: Map<Name, Int> }

pub fn Model.new(cells: [Cell]) -> Model {
  Model {
    rings: Map.of(cells, cell => (cell.name, cell.ring)),
    air: Map.of(cells, cell => (cell.name, cell.air)),
  }
}

pub fn Model.names(self) -> List<Name> { @rings.keys().sorted() }

pub fn Model.ring(self, name: Name) -> List<Name> { @rings.get(name) else [] }

pub fn Model.can_join(self, a: Name, b: Name) -> Bool { @ring(a).count(name => name == b) == 1 }

pub data Round { leaked: Int, emptied: List<Name> }

pub fn Model.pop(edit self, a: Name, b: Name) -> ignorable List<Round> {
  @join(min(a, b), max(a, b))
  var rounds = List<Round>()
  loop {
    leaked = @trade()
    emptied = @names().filter(name => @air.get(name) == 0)
    rounds.push(Round { leaked, emptied })
    if emptied.is_empty() { return rounds }
    for name in emptied {
      @join(@by_rank(@names().filter(other => @can_join(name, other)))[0], name)
    }
  }
}

fn Model.by_rank(self, names: [Name]) -> List<Name> {
  names.sorted().sorted_by(name => -@ring(name).size)
}

fn Model.trade(edit self) -> Int {
  var leaked = 0
  for name, puffs in copy @air {
    takers = @by_rank(@ring(name).filter(other => @ring(other).size > @ring(name).size))
    for taker in takers[..min(puffs, takers.size)] {
      @air.get_or_insert(name, 0) -= 1
      @air.get_or_insert(taker, 0) += 1
      leaked += 1
    }
  }

  leaked
}

fn Model.join(edit self, kept: Name, lost: Name) {
  @rings[kept] = opened_at(@ring(kept), lost) + opened_at(@ring(lost), kept)
  _ = @rings.swap_remove(lost)
  puffs = @air.swap_remove(lost) else 0
  @air.get_or_insert(kept, 0) += puffs
  for name in @names() {
    @rings[name] = without_repeats(@ring(name).map(n => if n == lost { kept } else { n }))
  }
}

fn opened_at(ring: [Name], name: Name) -> List<Name> {
  at = ring.find(name) else panic("it isn't in the ring")
  List.filled_by(ring.size - 1, i => ring[(at + 1 + i) % ring.size])
}

// A neighbor that comes twice running is one side.
fn without_repeats(ring: [Name]) -> List<Name> {
  var short = List<Name>()
  for i, name in ring {
    if name != ring[(i + 1) % ring.size] { short.push(name) }
  }

  if short.is_empty() { [wire] } else { short }
}
