// A slice is a flat shape, which may have several pieces and holes.
import ../points { Point2, heading }

pub data Counts { pieces: Int, holes: Int }

// A closed loop that has the shape on its left. So it runs counterclockwise round a piece, and
// clockwise round a hole.
pub data Outline { points: List<Point2> }

pub data Slice { outlines: List<Outline> = [] }

// This is positive round a piece and negative round a hole.
pub fn Outline.area(self) -> F64 {
  // Measuring from a corner keeps the sign right for a speck that's far from the origin.
  var twice = 0.0
  for i in 2..@points.size {
    twice += (@points[i - 1] - @points[0]).cross(@points[i] - @points[0])
  }

  twice / 2.0
}

pub fn Outline.is_hole(self) -> Bool { @area() < 0.0 }

pub fn Slice.is_empty(self) -> Bool { @outlines.is_empty() }

pub fn Slice.counts(self) -> Counts {
  // Every outline counts once, however small it is.
  claim result.pieces + result.holes == @outlines.size
  claim result.holes == @outlines.count(outline => outline.area() < 0.0)

  // Pieces are the outlines that run counterclockwise, in any slice whose outlines all have an
  // area.
  claim if every outline in @outlines { outline.area() < 0.0 or outline.area() > 0.0 } {
    result.pieces == @outlines.count(outline => outline.area() > 0.0)
  }

  // An empty plane can't match a request for something.
  claim (result == Counts { pieces: 0, holes: 0 }) == @is_empty()

  holes = @outlines.count(outline => outline.is_hole())
  Counts { pieces: @outlines.size - holes, holes }
}

pub fn Slice.area(self) -> F64 {
  var total = 0.0
  for outline in @outlines { total += outline.area() }
  total
}

// The point on which the slice would balance. An empty slice's is the origin.
pub fn Slice.center(self) -> Point2 {
  var moment = Point2.zero()
  for outline in @outlines {
    for i, from in outline.points {
      to = outline.points[(i + 1) % outline.points.size]
      moment += (from + to) * (from.cross(to) / 6.0)
    }
  }

  if @area() > 0.0 { moment / @area() } else { Point2.zero() }
}

// The same shape, turned about its center and then carried until that center is at `place`.
pub fn Slice.placed(self, place: Point2, turn: F64 = 0.0) -> Slice {
  center = @center()
  direction = heading(turn)
  Slice {
    outlines: @outlines.map(outline => Outline {
      points: outline.points.map(point => (point - center).rotate(direction) + place),
    }),
  }
}

// The lowest and the highest corner of the smallest box that holds the slice.
pub fn Slice.bounds(self) -> (Point2, Point2) {
  var low = @center(), high = @center()
  for outline in @outlines {
    for point in outline.points {
      low = low.min(point)
      high = high.max(point)
    }
  }

  (low, high)
}
