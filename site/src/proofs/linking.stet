part of link

// A link reads back as the draft that it was written from.

pub proof fn opens_what_was_made(draft: Draft) {
  claim read(write(draft)) is some(opened)
    and opened.title == draft.title
    and opened.wish == draft.wish
    and opened.cells == draft.cells
    and identical(opened.foam, draft.foam)

  (floating, foam) = (write_counts(draft.wish.floating), write_cells(draft.cells))
  (air, on_wire) = (write_demand(draft.wish.air), write_demand(draft.wish.on_wire))
  counts_read_back(draft.wish.floating, floating)
  cells_read_back(draft.cells, foam)
  fields_read_back(write(draft), draft.title, floating, air, on_wire, foam)
  prove read_wish(floating, air, on_wire) == draft.wish
}

proof fn fields_read_back(text: Str, title: Str, floating: Str, air: Str, on_wire: Str, foam: Str) {
  require text == "{title}.{floating}.{air}.{on_wire}.{foam}"
  require not floating.has('.'), not air.has('.'), not on_wire.has('.'), not foam.has('.')
  claim fields_of(text) == some((title, floating, air, on_wire, foam))

  cuts_last(text, "{title}.{floating}.{air}.{on_wire}", foam)
  cuts_last(text.cut_last('.').0, "{title}.{floating}.{air}", on_wire)
  cuts_last(text.cut_last('.').0.cut_last('.').0, "{title}.{floating}", air)
  cuts_last(text.cut_last('.').0.cut_last('.').0.cut_last('.').0, title, floating)
}

proof fn cuts_last(text: Str, before: [u8], field: [u8]) {
  require text.bytes == before + ['.'] + field, not field.has('.')
  claim text.cut_last('.').0.bytes == before
  claim text.cut_last('.').1 is some(after) and after.bytes == field
}

proof fn counts_read_back(counts: [Int], text: Str) {
  require 1 <= counts.size <= 3, every count in counts { 2 <= count <= 12 }
  require text == write_counts(counts)
  claim read_counts(text) == some(counts) and not text.has('.')

  splits_back(counts.map(sides => "{sides}"))
  prove text.split('-').list().size == counts.size
  prove every at, part in text.split('-').list() { part.to_int() == counts[at] }
}

proof fn cells_read_back(cells: [Cell], text: Str) {
  require 1 <= cells.size <= 13
  require every cell in cells {
    is_lettered(cell) and 1 <= cell.air <= 30 and cell.ring.size <= 13
  }

  require text == write_cells(cells)
  claim read_cells(text) == some(cells) and not text.has('.')

  prove every cell in cells {
    read_cell(write_cell(cell)) == cell and is_plain(write_cell(cell))
  } by {
    cell_reads_back(cell)
  }

  splits_back(cells.map(write_cell))
  prove text.split('-').list().size == cells.size
  prove every at, part in text.split('-').list() { part == write_cell(cells[at]) }
  prove every at, part in text.split('-').list() { read_cell(part) == cells[at] }
}

proof fn cell_reads_back(cell: Cell) {
  require is_lettered(cell), 1 <= cell.air <= 30
  claim read_cell(write_cell(cell)) == cell and is_plain(write_cell(cell))
}

spec fn is_plain(item: [u8]) -> Bool { not item.has('-') and not item.has('.') }

proof fn splits_back(items: [Text]) {
  require items.size >= 1, every item in items { is_plain(item) }
  claim items.join("-").parts('-') == items.map(item => item.bytes) and not items.join("-").has('.')

  (earlier, last) = (items[..items.size - 1], items[items.size - 1])
  if items.size > 1 { splits_back(earlier) }
}
