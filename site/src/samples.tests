// Small foams for the tests to share.
import ./foam { Foam }

// A floats in the middle of five petals.
pub const flower = "A9:BCDEF B6:*CAF C6:*DAB D6:*EAC E6:*FAD F6:*BAE"

// A floats in the middle of three.
pub const trefoil = "A5:BCD B6:*CAD C7:*DAB D8:*BAC"

// Each bubble's name, air and sides, as in "A9/5".
pub fn census(foam: Foam) -> Text {
  foam.bubbles().map(name => "{name}{foam.air_in(name)}/{foam.sides_of(name)}").join(" ")
}

// Seven bubbles float inside a ring of six.
pub const honeycomb = "A9:BCDEFG B9:AGMHC C9:ABHID D9:ACIJE E9:ADJKF F9:AEKLG G9:AFLMB "
  + "H9:*ICBM I9:*JDCH J9:*KEDI K9:*LFEJ L9:*MGFK M9:*HBGL"
