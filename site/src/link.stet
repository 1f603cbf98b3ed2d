// A draft as the text that goes in an address. README.md gives the form, as in
// "My foam.4-4.5.any.A9_BCDEF-B6_wCAF-…". The foam comes last, and is no foam once any of it is
// missing, so a link that's cut short never opens some other puzzle.
import ./draft { Draft }
import ./goal { Goal }
import ./plan { Cell }

// A plan's star would be lost from the end of a link in a message.
const wire: u8 = 'w'
const anything = "any"

pub fn write(draft: Draft) -> Text {
  wish = draft.wish
  floating = wish.floating.map(sides => "{sides}").join("-")
  foam = draft.cells.map(write_cell).join("-")
  "{draft.title}.{floating}.{write_demand(wish.air)}.{write_demand(wish.on_wire)}.{foam}"
}

// It reads from the end, so that a title may have dots in it.
pub fn read(text: Str) -> Draft? {
  claim never panics

  (before_foam, some(foam)) = text.cut_last('.') else return none
  (before_wire, some(on_wire)) = before_foam.cut_last('.') else return none
  (before_air, some(air)) = before_wire.cut_last('.') else return none
  (title, some(floating)) = before_air.cut_last('.') else return none

  var wish = Goal { floating: [] }, cells = List<Cell>()
  for sides in floating.split('-') { wish.floating.push(try sides.to_int()) }
  if air != anything { wish.air = try air.to_int() }
  if on_wire != anything { wish.on_wire = try on_wire.to_int() }
  for cell in foam.split('-') { cells.push(try read_cell(cell)) }
  Draft(title, wish, cells) catch _ { return none }
}

fn write_demand(demand: Int?) -> Text {
  if demand is some(count) { "{count}" } else { anything }
}

fn write_cell(cell: Cell) -> Text {
  ring = cell.ring.map(name => "{if name == plan.wire { Char(wire) } else { name }}").join("")
  "{cell.name}{cell.air}_{ring}"
}

fn read_cell(text: [u8]) -> Cell? {
  (head, some(ring)) = text.cut('_') else return none
  name = try head.first()
  if not is_letter(name) or not ring.all(it => is_letter(it) or it == wire) { return none }
  Cell {
    name: Char(name),
    air: try (try head[1..].utf8()).to_int(),
    ring: ring.map(it => if it == wire { plan.wire } else { Char(it) }),
  }
}

fn is_letter(byte: u8) -> Bool { byte is 'A'..='Z' }
