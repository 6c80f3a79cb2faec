// Finds where a closed mesh meets the plane z = 0.
//
// Which edges cross the plane, and how they join into loops, depends only on which points are above
// it. No distance is compared with a tolerance, so rounding can't leave a loop open or merge two.
import ../points { Point2, Point3 }
import ../solids/mesh { Triangle }
import ./slice { Outline, Slice }

// An edge of the mesh that crosses the plane, named by the positions of its ends.
data Crossing { above: Int, below: Int }

// The part of an outline that lies in one triangle.
data Step { from: Crossing, to: Crossing }

// A point that's exactly in the plane counts as below it, as if the plane were a hair higher.
pub fn is_above(point: Point3) -> Bool { point.z > 0.0 }

pub fn cut(points: [Point3], triangles: [Triangle]) -> Slice {
  outlines = join_loops(steps_across(points, triangles)).map(crossings => Outline {
    points: crossings.map(edge => meeting_point(points[edge.above], points[edge.below])),
  })

  // A corner that only touches the plane leaves a loop with nothing in it.
  Slice { outlines: outlines.filter(outline => outline.area() != 0.0) }
}

// Where the line between two points on opposite sides of the plane goes through it.
pub fn meeting_point(above: Point3, below: Point3) -> Point2 {
  share = below.z / (below.z - above.z)
  below.xy() + (above.xy() - below.xy()) * share
}

// For each crossing, the next one along its outline.
fn steps_across(points: [Point3], triangles: [Triangle]) -> Map<Crossing, Crossing> {
  var next = Map<Crossing, Crossing>()
  for triangle in triangles {
    if step_across(points, triangle) is some(step) { next[step.from] = step.to }
  }

  next
}

// Going round the triangle, the outline enters by the edge that goes down and leaves by the edge
// that comes up. That puts the solid on its left.
fn step_across(points: [Point3], triangle: Triangle) -> Step? {
  Triangle { a, b, c } = triangle
  match (is_above(points[a]), is_above(points[b]), is_above(points[c])) {
    (true, false, false) => round_peak(a, b, c)
    (false, true, false) => round_peak(b, c, a)
    (false, false, true) => round_peak(c, a, b)
    (false, true, true) => round_dip(a, b, c)
    (true, false, true) => round_dip(b, c, a)
    (true, true, false) => round_dip(c, a, b)
    else => none
  }
}

fn round_peak(peak: Int, after: Int, before: Int) -> Step {
  Step { from: Crossing { above: peak, below: after }, to: Crossing { above: peak, below: before } }
}

fn round_dip(dip: Int, after: Int, before: Int) -> Step {
  Step { from: Crossing { above: before, below: dip }, to: Crossing { above: after, below: dip } }
}

fn join_loops(next: Map<Crossing, Crossing>) -> List<List<Crossing>> {
  var loops = List<List<Crossing>>(), seen = Set<Crossing>()
  for start, _ in next {
    if seen.has(start) { continue }
    found = loop_from(start, next)
    for crossing in found { seen.add(crossing) }
    loops.push(found)
  }

  loops
}

fn loop_from(start: Crossing, next: Map<Crossing, Crossing>) -> List<Crossing> {
  var found: List<Crossing> = [start]
  while found.size <= next.size {
    following = next.get(found[found.size - 1]) else break
    if following == start { return found }
    found.push(following)
  }

  panic("the mesh isn't closed")
}
