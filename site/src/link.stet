// A draft as the text that goes in an address. README.md gives the form, as in
// "My foam.4-4.5.any.A9_BCDEF-B6_wCAF-…". The foam comes last, and is no foam once any of it is
// missing, so a link that's cut short never opens some other puzzle.
import ./draft { Draft, is_lettered }
import ./goal { Goal }
import ./plan { Cell }
import ./walls { Name }

part proofs/linking

// A plan's star would be lost from the end of a link in a message.
const wire: u8 = 'w'
const anything = "any"

pub fn write(draft: Draft) -> Text {
  (air, on_wire) = (write_demand(draft.wish.air), write_demand(draft.wish.on_wire))
  "{draft.title}.{write_counts(draft.wish.floating)}.{air}.{on_wire}.{write_cells(draft.cells)}"
}

pub fn read(text: Str) -> Draft? {
  claim never panics

  (title, floating, air, on_wire, foam) = try fields_of(text)
  Draft(title, try read_wish(floating, air, on_wire), try read_cells(foam)) catch _ { return none }
}

// It cuts from the end, so that a title may have dots in it.
fn fields_of(text: Str) -> (Str, Str, Str, Str, Str)? {
  (before_foam, some(foam)) = text.cut_last('.') else return none
  (before_wire, some(on_wire)) = before_foam.cut_last('.') else return none
  (before_air, some(air)) = before_wire.cut_last('.') else return none
  (title, some(floating)) = before_air.cut_last('.') else return none
  (title, floating, air, on_wire, foam)
}

fn write_demand(demand: Int?) -> Text {
  if demand is some(count) { "{count}" } else { anything }
}

fn read_wish(floating: Str, air: Str, on_wire: Str) -> Goal? {
  var wish = Goal { floating: try read_counts(floating) }
  if air != anything { wish.air = try air.to_int() }
  if on_wire != anything { wish.on_wire = try on_wire.to_int() }
  wish
}

fn write_counts(counts: [Int]) -> Text { counts.map(sides => "{sides}").join("-") }

fn read_counts(text: Str) -> List<Int>? {
  all_present(text.split('-').list().map(it => it.to_int()))
}

fn write_cells(cells: [Cell]) -> Text { cells.map(write_cell).join("-") }

fn read_cells(text: Str) -> List<Cell>? { all_present(text.split('-').list().map(read_cell)) }

fn all_present<T: Copy + Equal>(items: [T?]) -> List<T>? {
  claim (result is none) == items.any(item => item is none)
  claim if result is some(found) {
    found.size == items.size and every at, item in items { item == some(found[at]) }
  }

  var found = List<T>()
  for item in items { found.push(try item) }
  found
}

fn write_cell(cell: Cell) -> Text {
  require is_lettered(cell)
  claim result.bytes
    == [byte_of(cell.name)] + signed_decimal(cell.air) + ['_'] + cell.ring.map(byte_of)

  var text = ""
  text.push(byte_of(cell.name))
  text.add("{cell.air}_")
  for name in cell.ring { text.push(byte_of(name)) }
  text
}

fn read_cell(text: Str) -> Cell? {
  (head, some(ring)) = text.bytes.cut('_') else return none
  name = try head.first()
  if ring.has('*') { return none }
  Cell { name: Char(name), air: try (try head[1..].utf8()).to_int(), ring: ring.map(name_of) }
}

fn byte_of(name: Name) -> u8 {
  if name == plan.wire { wire } else { u8.wrap(Int(name)) }
}

fn name_of(byte: u8) -> Name {
  if byte == wire { plan.wire } else { Char(byte) }
}
