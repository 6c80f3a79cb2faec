// What a citizen makes of a slice.
import json { Json }
import ./likeness { Percent, best_fit }
import ./slice { Slice }

pub type Stars = Int where 0 <= it <= 3

// A slice with the wrong numbers of pieces or holes has no likeness at all.
pub type Verdict = miscounted | scored(Percent)
pub Verdict is Json

// The least likeness for one, two and three stars. One star is enough to be accepted.
pub const one_star = 80
pub const two_stars = 90
pub const three_stars = 96

pub fn judge(offered: Slice, wanted: Slice) -> Verdict {
  spec has_same_pieces = offered.counts().pieces == wanted.counts().pieces
  spec has_same_holes = offered.counts().holes == wanted.counts().holes
  claim (result is :scored(_)) == (has_same_pieces and has_same_holes)
  claim if result is :scored(likeness) { likeness == best_fit(offered, wanted).likeness }

  // However close it looks, a pen with a gap in its wall earns nothing.
  claim if result.stars() > 0 { has_same_pieces and has_same_holes }

  if offered.counts() != wanted.counts() { return :miscounted }
  :scored(best_fit(offered, wanted).likeness)
}

pub fn Verdict.stars(self) -> Stars {
  claim (result >= 1) == (self is :scored(likeness) and likeness >= 80)
  claim (result >= 2) == (self is :scored(likeness) and likeness >= 90)
  claim (result == 3) == (self is :scored(likeness) and likeness >= 96)

  match self {
    :scored(likeness) if likeness >= three_stars => 3
    :scored(likeness) if likeness >= two_stars => 2
    :scored(likeness) if likeness >= one_star => 1
    else => 0
  }
}

pub fn Verdict.is_accepted(self) -> Bool {
  claim result == (self is :scored(likeness) and likeness >= 80)

  @stars() > 0
}

// Ranks verdicts, with any likeness above none.
pub fn Verdict.closeness(self) -> Int {
  if self is :scored(likeness) { likeness } else { -1 }
}
