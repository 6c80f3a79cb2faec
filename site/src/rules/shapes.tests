// Slices that are drawn by hand, and ways to measure slices, for other tests.
import vectors { vec2 }
import ../points { Point2, polygon }
import ./request { Request }
import ./slice { Outline, Slice }
import ./verdict { Stars }

pub fn circle(x: F64, radius: F64) -> Outline {
  Outline { points: polygon(vec2(x, 0.0), radius, 200) }
}

pub fn hole(x: F64, radius: F64) -> Outline {
  Outline { points: circle(x, radius).points.reversed() }
}

pub fn shape(outlines: [Outline]) -> Slice { Slice { outlines } }

pub fn corners(points: [(F64, F64)]) -> Slice {
  shape([Outline { points: points.map(((x, y)) => vec2(x, y)) }])
}

// How many times the outlines wind round a point, which is 1 inside a slice and 0 outside it.
pub fn winding(slice: Slice, point: Point2) -> Int {
  var turns = 0
  for outline in slice.outlines {
    for i, from in outline.points {
      to = outline.points[(i + 1) % outline.points.size]
      side = (to - from).cross(point - from)
      if from.y <= point.y < to.y and side > 0.0 { turns += 1 }
      if to.y <= point.y < from.y and side < 0.0 { turns -= 1 }
    }
  }

  turns
}

// How many ticks in a row, around the requested one, earn at least these stars.
pub fn window(request: Request, stars: Stars) -> Int {
  var first: Int = request.tick, last: Int = request.tick
  while request.verdict_at(first - 1).stars() >= stars { first -= 1 }
  while request.verdict_at(last + 1).stars() >= stars { last += 1 }
  last - first + 1
}
