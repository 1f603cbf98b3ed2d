// The numbered puzzles, in the order that they're meant to be played.
import ./goal { Goal }
import ./turn { Pop }

pub data Puzzle {
  title: Text,
  tip: Text,
  goal: Goal,
  // The fewest pops that solve it.
  par: Int,
  // The foam, in the form that plan.stet reads.
  plan: Text,
  // The first pop of a solution that's too long for a hint to find.
  opening: Pop? = none,
}

pub const all: List<Puzzle> = [
  Puzzle {
    title: "First Pop",
    tip: "The middle bubble has five sides. Click or tap one of the white films that run from it "
      + "to the wire, and watch it lose one.",
    goal: Goal { floating: [4] },
    par: 1,
    plan: "A9:BCDEF B6:*CAF C8:*DAB D5:*EAC E7:*FAD F6:*BAE",
  },
  Puzzle {
    title: "Last Breath",
    tip: "After a pop, each film passes one puff toward the bubble with more sides. A bubble "
      + "that runs out vanishes.",
    goal: Goal { floating: [4] },
    par: 1,
    plan: "A5:BCDGE B3:CAEF C8:*DABF D8:*GAC E6:FBAG F7:EG*CB G7:AD*FE",
  },
  Puzzle {
    title: "Twins",
    tip: "A bubble stops floating once it's joined to one on the wire.",
    goal: Goal { floating: [3] },
    par: 2,
    plan: "A5:CDEFB B7:FGHCA C10:*DABH D4:*EAC E4:*FAD F8:*GBAE G5:*HBF H4:*CBG",
  },
  Puzzle {
    title: "Odd One Out",
    tip: "Some bubbles will go without your help, if you give them time.",
    goal: Goal { floating: [4] },
    par: 2,
    plan: "A10:BCGDF B10:*CAFH C3:*GAB D9:EFAG E5:FDGH F5:DEHBA G9:AC*HED H10:G*BFE",
  },
  Puzzle {
    title: "Clover",
    tip: "A pop takes a side from the bubble at each end of the film.",
    goal: Goal { floating: [4, 4] },
    par: 2,
    plan: "A9:DEFBC B5:FGHCA C4:HIDAB D6:*EACI E4:*FAD F9:*GBAE G10:*HBF H10:*ICBG I8:*DCH",
  },
  Puzzle {
    title: "Avalanche",
    tip: "Whenever bubbles vanish, the rest trade again. One pop can bring down half the foam.",
    goal: Goal { floating: [4] },
    par: 1,
    plan: "A7:FDEJH B5:*GHJI C4:*FHG D2:*EAF E4:*IJAD F4:AHC*D G6:*CHB H7:JBGCFA I7:E*BJ "
      + "J5:BHAEI",
  },
  Puzzle {
    title: "A Round Dozen",
    tip: "This time the air matters too, so count what comes in and what goes out.",
    goal: Goal { floating: [4], air: 12 },
    par: 2,
    plan: "A10:CDEFB B10:FGHCA C8:*DABH D9:*EAC E5:*FAD F8:*GBAE G7:*HBF H7:*CBG",
  },
  Puzzle {
    title: "Cat's Eye",
    tip: "Two curved films are enough to hold a bubble.",
    goal: Goal { floating: [2] },
    par: 2,
    plan: "A9:BHGEF B7:*CHAF C4:B*IH D5:*EGI E7:AGD*F F9:*BAE G6:EAHID H13:IGABC I12:GHC*D",
  },
  Puzzle {
    title: "Compass Rose",
    tip: "The middle bubble already has four sides, but it may not be the one to keep.",
    goal: Goal { floating: [4] },
    par: 2,
    plan: "A7:BCDE B9:AEIFC C11:ABFGD D10:ACGHE E10:ADHIB F6:*GCBI G5:*HDCF H5:*IEDG I7:*FBEH",
  },
  Puzzle {
    title: "Staircase",
    tip: "When a bubble vanishes, its neighbor with the most sides takes its place.",
    goal: Goal { floating: [3, 4, 5] },
    par: 2,
    plan: "A11:EBFG B16:AEIJ*HF C12:*DGH D6:*JGC E7:BAGI F7:GABH G10:FHCDJIEA H6:B*CGF I6:BEGJ "
      + "J10:GD*BI",
  },
  Puzzle {
    title: "Honey Cell",
    tip: "Two joined bubbles have all the sides of both, less four.",
    goal: Goal { floating: [6] },
    par: 2,
    plan: "A16:HEKJBI B15:CGIAJ C10:GBJK*F D7:IGF*H E13:*KAH F6:*DGC G12:BCFDI H12:*EAID "
      + "I13:DHABG J8:CBAK K11:AE*CJ",
  },
  Puzzle {
    title: "Dodecahedron",
    tip: "Every bubble has five sides, so this foam is in perfect balance until you touch it.",
    goal: Goal { floating: [4] },
    par: 3,
    plan: "A15:BCDEF B13:AFKGC C13:ABGHD D15:ACHIE E12:ADIJF F13:AEJKB G13:*HCBK H7:*IDCG "
      + "I9:*JEDH J13:*KFEI K10:*GBFJ",
  },
  Puzzle {
    title: "Deep Breath",
    tip: "No bubble starts with enough air. Fatten one up before you trim it down.",
    goal: Goal { floating: [4], air: 20 },
    par: 3,
    plan: "A9:BCDEJHG B13:*CAG C6:*FDAB D15:EACFI E9:ADIJ F14:DC*I G5:*BAH H13:AJI*G I10:*HJEDF "
      + "J14:IHAE",
  },
  Puzzle {
    title: "Lucky Seven",
    tip: "A bubble with many sides feeds on its neighbors, but it mustn't reach the wire.",
    goal: Goal { floating: [7] },
    par: 3,
    plan: "A7:FHGK B6:*HFLE C12:*DJG D12:*IJC E6:*BLI F11:BHAKL G16:*CJKAH H10:AFB*G I16:LKJD*E "
      + "J6:GCDIK K9:GJILFA L9:KIEBF",
  },
  Puzzle {
    title: "Perfect Calm",
    tip: "Leave five bubbles of four sides each, and not one puff will ever leak again.",
    goal: Goal { floating: [4], on_wire: 4 },
    par: 4,
    plan: "A11:BCDEFG B10:AGMHC C15:ABHID D17:ACIJE E16:ADJKF F19:AEKLG G18:AFLMB H19:*ICBM "
      + "I14:*JDCH J13:*KEDI K16:*LFEJ L18:*MGFK M16:*HBGL",
    opening: Pop { kept: 'A', lost: 'G' },
  },
]

pub fn Puzzle.stars_for(self, pops: Int) -> Int {
  // Any number at all may come back from the browser's storage.
  claim never panics
  claim 1 <= result <= 3
  claim (result == 3) == (pops <= @par) and (result == 1) == (pops > @par + 1)

  if pops <= @par { 3 } else if pops - 1 == @par { 2 } else { 1 }
}
