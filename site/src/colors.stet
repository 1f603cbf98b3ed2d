// A bubble's color tells its side count. The colors come in the order that a soap film shows them.
pub table hue_for(sides: Int) -> Int {
  1..=2 => 42
  3     => 12
  4     => 325
  5     => 266
  6     => 216
  7     => 184
  8     => 148
  else  => 100
}
