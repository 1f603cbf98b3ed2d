// Sets each label on a plate, which hides whatever runs behind it.
import ./forecast { Label }
import ./point { Point }
import ./rect { Rect }
import ./shape { Shape }

// A label grows only while its plate is this far from the walls.
const wall_margin = 0.02

// `least` is in the screen's pixels, and the other two sizes are for the smallest and the largest
// label.
pub table Part | least: F64 | small: F64 | large: F64 {
  letter       | 12.0       | 0.056      | 0.075
  air          | 14.0       | 0.075      | 0.135
  gain         | 11.0       | 0.054      | 0.066
  caption      | 9.0        | 0.046      | 0.054
}

// `offset` is from the center of its plate.
pub data Piece { part: Part, text: Text, size: F64, offset: Point = Point {} }

pub data Plate { label: Label, shape: Shape, rect: Rect, pieces: List<Piece> }

// The largest label that fits round the bubble's heart, or else the smallest, which overhangs.
// `pixel` is the width of one of the screen's pixels.
pub fn Plate.new(shape: Shape, label: Label, pixel: F64) -> Plate {
  // It's sized as if it had a gain, so that it doesn't swell and shrink as the aim moves.
  widest = Label { ..label, gain: 1 }
  (smallest, largest) = (set(widest, 0.0, pixel).1, set(widest, 1.0, pixel).1)
  var growth = 1.0
  for at in shape.outline {
    across = ((at.x - shape.heart.x).abs() - wall_margin - smallest.x) / (largest.x - smallest.x)
    down = ((at.y - shape.heart.y).abs() - wall_margin - smallest.y) / (largest.y - smallest.y)
    growth = min(growth, max(0.0, max(across, down)))
  }

  (pieces, half) = set(label, growth, pixel)
  Plate { label, shape, rect: Rect { center: shape.heart, half }, pieces }
}

// Sets the letter, the air and the gain in a row over the caption. It also returns half their
// plate's size.
fn set(label: Label, growth: F64, pixel: F64) -> (List<Piece>, Point) {
  var row: List<Piece> = [piece(:letter, "{label.name}", growth, pixel)]
  if label.air is some(air) { row.push(piece(:air, "{air}", growth, pixel)) }
  if label.gain != 0 {
    sign = if label.gain > 0 { "+" } else { "−" }
    row.push(piece(:gain, "{sign}{label.gain.abs()}", growth, pixel))
  }

  var caption = piece(:caption, label.caption, growth, pixel)
  (space, padding) = (0.25 * caption.size, Point { x: 0.3, y: 0.2 } * caption.size)
  row_width = row.sum(it => it.width() + space) - space
  row_height = row.map(it => it.size).max() else panic("a label has no letter")

  var left = -row_width / 2.0
  for edit it in row {
    it.offset = Point { x: left + it.width() / 2.0, y: -caption.size / 2.0 }
    left += it.width() + space
  }

  caption.offset = Point { y: row_height / 2.0 }
  span = Point { x: max(row_width, caption.width()), y: row_height + caption.size }
  ([caption] + row, span / 2.0 + padding)
}

// `growth` goes from 0 for the smallest label to 1 for the largest, which is always somewhat
// larger.
fn piece(part: Part, text: Str, growth: F64, pixel: F64) -> Piece {
  least = part.least * pixel
  (small, large) = (max(part.small, least), max(part.large, 1.1 * least))
  Piece { part, text, size: small + (large - small) * growth }
}

fn Piece.width(self) -> F64 {
  var width = 0.0
  for character in @text.chars { width += advance(character) * @size }
  width
}

// How wide a character is, as a share of its size, in the widest of the usual system fonts.
table advance(character: Char) -> F64 {
  ' ' or 'i' or 'j' => 0.35
  'I' or 'J'        => 0.6
  'M'               => 1.0
  'W'               => 1.1
  'a'..='z'         => 0.66
  '0'..='9'         => 0.7
  else              => 0.82
}
