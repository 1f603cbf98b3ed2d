import random
import ./edits { draft_from, edited, random_draft }
import ./model { Model }

pub const zoe = "Zoë & Al's #1 <foam> 5%?"

// A puzzle that has a goal of three parts, and a title with the most characters allowed.
pub fn zoes_draft() -> Draft {
  wish = Goal { floating: [4, 4], air: 5, on_wire: 4 }
  draft_from(1, [:split('A', 'B', 'D'), :set_goal(wish), :set_title(zoe)])
}

test "a link keeps its form, so that one which was shared goes on opening" {
  expect write(draft_from(1))
    == "My foam.4.any.any.A9_BCDEF-B6_wCAF-C8_wDAB-D5_wEAC-E7_wFAD-F6_wBAE"
  expect write(zoes_draft())
    == "{zoe}.4-4.5.4.A5_DEFBG-B6_wCGAF-C8_wDGB-D5_wEAGC-E7_wFAD-F6_wBAE-G4_BCDA"
}

test "any draft reads back as itself" (seed: u32, title: Text, wish: Goal) {
  set_time_limit(120s)
  var rng = random.new(seed), draft = random_draft(edit rng)
  draft = edited(draft, :set_title(title)) catch _ { draft }
  draft = edited(draft, :set_goal(wish)) catch _ { draft }
  expect read(write(draft)) == draft
}

test "so does one whose title looks like the rest of a link" {
  title = each(".", "a.4.any.any.", "...", " - _ ", "A9_BCD", "🫧🫧")
  draft = edited(zoes_draft(), :set_title(title))
  expect read(write(draft)) == draft
}

test "a link that's cut short anywhere can't be read" {
  text = write(each(zoes_draft(), draft_from(15), draft_from(1, [:set_title("a.4.5.6.")])))
  for size in 0..text.size { expect read(text.first_bytes(size)) is none }
}

test "nor can one that's been altered to break a limit, or so that its walls don't fit" {
  (before, after) = each(
    ("A5_", "A31_"),
    ("A5_", "A0_"),
    ("A5_", "A99999999999999999999_"),
    ("A5_", "é5_"),
    ("G4_BCDA", "G4_CBDA"),
    ("A5_DEFBG", "A5_EDFBG"),
    ("B6_w", "B6_*"),
    ("G", "g"),
    ("G", "w"),
    (".4-4.", ".4-4-4-4."),
    (".4-4.", ".."),
    (".5.", ".391."),
    (".4.A", ".13.A"),
    ("Zo", "Zoo"),
  )

  text = write(zoes_draft())
  expect text.contains(before) and read(text.replace(before, after)) is none
}

test "a vast link is turned down at once" {
  ring = "BCDw".repeat(100_000)
  expect read("x.4.any.any.A1_{ring}-B1_{ring}-C1_{ring}-D1_{ring}") is none
  expect read("x.4.any.any.{"A1_BCD-".repeat(100_000)}B1_ACD") is none
}

test "whatever a damaged link opens is within the limits, and has the rings that it lists" (
  seed: u32,
) {
  set_time_limit(120s)
  var rng = random.new(seed)
  whole = write(random_draft(edit rng))
  for _ in 0..200 {
    var bytes: List<u8> = (copy whole).into_bytes()
    (at, other) = (rng.below(bytes.size), rng.below(bytes.size))
    match rng.below(5) {
      0 => _ = bytes.remove(at)
      1 => bytes.insert(at, bytes[other])
      2 => bytes[at] = bytes[other]
      3 => bytes.swap(at, (at + 1) % bytes.size)
      else => bytes.remove_range(min(at, other), max(at, other))
    }

    draft = read(bytes.utf8_lossy()) else continue
    expect Model(draft.cells).is_within_limits()
    expect Model(draft.cells).cells() == plan.cells_of(draft.foam)
  }
}
