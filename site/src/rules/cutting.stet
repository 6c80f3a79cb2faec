// Finds where a closed mesh meets the plane z = 0.
//
// Which edges cross the plane, and how they join into loops, depends only on which points are above
// it. No distance is compared with a tolerance, so rounding can't leave a loop open or merge two.
import ../points { Point2, Point3 }
import ../solids/mesh { Triangle }
import ./slice { Outline, Slice }

// An edge of the mesh that crosses the plane, named by the positions of its ends.
data Crossing { above: Int, below: Int }

// The part of an outline that lies in one triangle.
data Step { from: Crossing, to: Crossing }

// A point that's exactly in the plane counts as below it, as if the plane were a hair higher.
pub fn is_above(point: Point3) -> Bool { point.z > 0.0 }

pub fn cut(points: [Point3], triangles: [Triangle]) -> Slice {
  outlines = join_loops(steps_across(points, triangles)).map(crossings => Outline {
    points: crossings.map(edge => meeting_point(points[edge.above], points[edge.below])),
  })

  // A corner that only touches the plane leaves a loop with nothing in it.
  Slice { outlines: outlines.filter(outline => outline.area() != 0.0) }
}

// Where the line between two points on opposite sides of the plane goes through it.
pub fn meeting_point(above: Point3, below: Point3) -> Point2 {
  // The result is on that line to within rounding, unless the line all but lies in the plane.
  spec is_ordinary = above.z > 0.0
    and below.z <= 0.0
    and above.z - below.z >= 1e-9
    and is_nearby(above)
    and is_nearby(below)
  spec drop = above.z - below.z
  claim if is_ordinary {
    (result.x * drop - (below.x * above.z - above.x * below.z)).abs() <= 1e-9
      and (result.y * drop - (below.y * above.z - above.y * below.z)).abs() <= 1e-9
  }

  share = below.z / (below.z - above.z)
  below.xy() + (above.xy() - below.xy()) * share
}

// For each crossing, the next one along its outline.
fn steps_across(points: [Point3], triangles: [Triangle]) -> Map<Crossing, Crossing> {
  // No triangle that the plane goes through is left out, and no step is made up.
  claim every triangle in triangles {
    if step_across(points, triangle) is some(step) { result.has(step.from) }
  }

  claim every from, to in result {
    any triangle in triangles { step_across(points, triangle) == Step { from, to } }
  }

  var next = Map<Crossing, Crossing>()
  for triangle in triangles {
    if step_across(points, triangle) is some(step) { next[step.from] = step.to }
  }

  next
}

// Going round the triangle, the outline enters by the edge that goes down and leaves by the edge
// that comes up. That puts the solid on its left.
fn step_across(points: [Point3], triangle: Triangle) -> Step? {
  spec sides = [triangle.a, triangle.b, triangle.c].map(corner => points[corner].z > 0.0)
  claim (result is none) == (sides[0] == sides[1] and sides[1] == sides[2])
  claim if result is some(step) {
    crosses(points, step.from)
      and has_edge(triangle, step.from.above, step.from.below)
      and crosses(points, step.to)
      and has_edge(triangle, step.to.below, step.to.above)
  }

  Triangle { a, b, c } = triangle
  match (is_above(points[a]), is_above(points[b]), is_above(points[c])) {
    (true, false, false) => round_peak(a, b, c)
    (false, true, false) => round_peak(b, c, a)
    (false, false, true) => round_peak(c, a, b)
    (false, true, true) => round_dip(a, b, c)
    (true, false, true) => round_dip(b, c, a)
    (true, true, false) => round_dip(c, a, b)
    else => none
  }
}

fn round_peak(peak: Int, after: Int, before: Int) -> Step {
  Step { from: Crossing { above: peak, below: after }, to: Crossing { above: peak, below: before } }
}

fn round_dip(dip: Int, after: Int, before: Int) -> Step {
  Step { from: Crossing { above: before, below: dip }, to: Crossing { above: after, below: dip } }
}

fn join_loops(next: Map<Crossing, Crossing>) -> List<List<Crossing>> {
  // Each outline is closed, and together they use every crossing exactly once.
  claim every found in result { is_loop(found, next) }
  claim every crossing, _ in next {
    any found in result { found.has(crossing) }
  }

  claim result.sum(found => found.size) == next.size

  var loops = List<List<Crossing>>(), unused = copy next
  for start, _ in next {
    invariant every from, to in unused { next.get(from) == to and _rest.has(from) }
    invariant every found in loops { is_loop(found, next) }
    invariant every from, _ in next {
      unused.has(from) or any found in loops { found.has(from) }
    }

    invariant loops.sum(found => found.size) + unused.size == next.size

    if unused.has(start) { loops.push(take_loop(edit unused, start)) }
  }

  loops
}

fn take_loop(edit unused: Map<Crossing, Crossing>, start: Crossing) -> List<Crossing> {
  claim is_loop(result, old unused) and result[0] == start
  claim unused.size + result.size == old unused.size
  claim every from, to in unused { (old unused).get(from) == to }
  claim every from, _ in old unused { unused.has(from) != result.has(from) }

  var found = List<Crossing>(), at = start
  loop {
    invariant if found.is_empty() {
      at == start
    } else {
      found[0] == start and (old unused).get(found[found.size - 1]) == at
    }

    found.push(at)
    at = unused.swap_remove(at) else panic("the mesh isn't closed")
    if at == start { return found }
  }
}

spec fn crosses(points: [Point3], edge: Crossing) -> Bool {
  points[edge.above].z > 0.0 and not (points[edge.below].z > 0.0)
}

spec fn has_edge(triangle: Triangle, from: Int, to: Int) -> Bool {
  (from, to) == (triangle.a, triangle.b)
    or (from, to) == (triangle.b, triangle.c)
    or (from, to) == (triangle.c, triangle.a)
}

spec fn is_loop(found: [Crossing], next: Map<Crossing, Crossing>) -> Bool {
  found.size > 0
    and next.get(found[found.size - 1]) == found[0]
    and every i in 1..found.size { next.get(found[i - 1]) == found[i] }
}

spec fn is_nearby(point: Point3) -> Bool {
  point.x.abs() <= 4.0 and point.y.abs() <= 4.0 and point.z.abs() <= 4.0
}
