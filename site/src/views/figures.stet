// Small drawings for the panel.
import math { tau }
import ../points { Point2, polygon }
import ../rules/likeness { best_fit }
import ../rules/slice { Slice }
import ../rules/verdict { Stars, Verdict }

pub view Figure(slice: Slice) {
  <svg class="figure" viewBox={box_round([slice])} aria-hidden="true">
    <path class="slice" d={path_of(slice)}/>
  </svg>
}

// Lays the kept slice over the wanted one, in just the way that it's scored.
pub view Comparison(kept: Slice, wanted: Slice) {
  live fitted = kept.placed(wanted.center(), turn: best_fit(kept, wanted).turn)

  <svg
    class="figure"
    viewBox={box_round([@fitted, wanted])}
    role="img"
    aria-label="Your slice, over the request"
  >
    <path class="slice" d={path_of(@fitted)}/>
    <path class="chalk" d={path_of(wanted)}/>
  </svg>
}

pub view Portrait(sides: Size) {
  <svg class="portrait" viewBox="-1.15 -1.15 2.3 2.3" aria-hidden="true">
    <path d={loop_through(polygon(Point2.zero(), 1.05, sides, turn: tau / 4.0))}/>
    <circle r="0.34" fill="white"/>
    <circle class="pupil" cx="0.1" r="0.18"/>
  </svg>
}

// They differ in shape, since a high contrast theme gives them all one color.
pub view StarRow(stars: Stars) {
  <span class="stars" role="img" aria-label={stars.with_noun("star", "stars")}>
    for i in 0..3 {
      if i < stars { <span class="earned">"★"</span> } else { <span>"☆"</span> }
    }
  </span>
}

pub view Grade(verdict: Verdict) {
  if verdict is :scored(likeness) {
    <small><StarRow stars={verdict.stars()}/> " {likeness}%"</small>
  } else {
    <small>"not scored"</small>
  }
}

// An SVG's y runs down the page, and the town's runs up it.
fn loop_through(points: [Point2]) -> Text {
  "M{points.map(point => "{point.x.to_fixed(3)} {(-point.y).to_fixed(3)}").join("L")}Z"
}

fn path_of(slice: Slice) -> Text {
  slice.outlines.map(outline => loop_through(outline.points)).join("")
}

// A square view box that holds the slices. A speck isn't blown up to fill it.
fn box_round(slices: [Slice]) -> Text {
  (low, high) = Slice { outlines: slices.flat_map(slice => slice.outlines) }.bounds()
  side = max((high - low).max_abs_component(), 1.2) * 1.12
  middle = (low + high) / 2.0
  "{middle.x - side / 2.0} {-middle.y - side / 2.0} {side} {side}"
}
