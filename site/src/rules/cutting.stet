// Finds where a closed mesh meets the plane z = 0.
//
// Which edges cross the plane, and how they join into loops, depends only on which points are above
// it. No distance is compared with a tolerance, so rounding can't leave a loop open or merge two.
import ../points { Point2, Point3 }
import ../solids/mesh { Triangle }
import ./slice { Outline, Slice }

// An edge of the mesh that crosses the plane, named by the positions of its ends.
data Crossing { above: Int, below: Int }

// The part of an outline that lies in one triangle.
data Step { from: Crossing, to: Crossing }

// A point that's exactly in the plane counts as below it, as if the plane were a hair higher.
pub fn is_above(point: Point3) -> Bool { point.z > 0.0 }

pub fn cut(points: [Point3], triangles: [Triangle]) -> Slice {
  claim is_section(result, points, triangles)
  claim every outline in result.outlines { outline.area() != 0.0 }

  // Nothing is seen of a solid that's clear of the plane.
  claim if not triangles.any(triangle => is_cut_through(points, triangle)) { result.is_empty() }

  loops = loops_across(points, triangles)
  outlines = loops.map(crossings => outline_through(points, crossings))

  // A corner that only touches the plane leaves a loop with nothing in it.
  Slice { outlines: outlines.filter(outline => outline.area() != 0.0) }
}

// The slice's outlines are the loops in which the plane meets the mesh, less those with no area.
pub spec fn is_section(slice: Slice, points: [Point3], triangles: [Triangle]) -> Bool {
  any loops: List<List<Crossing>> {
    are_the_loops(loops, points, triangles) and any outlines: List<Outline> {
      outlines.size == loops.size
        and (every i in 0..loops.size { follows(outlines[i], loops[i], points) })
        and identical(slice.outlines, outlines.filter(outline => outline.area() != 0.0))
    }
  }
}

spec fn follows(outline: Outline, edges: [Crossing], points: [Point3]) -> Bool {
  outline.points.size == edges.size and every i in 0..edges.size {
    points.get(edges[i].above) is some(above)
      and points.get(edges[i].below) is some(below)
      and identical(outline.points[i], meeting_point(above, below))
  }
}

spec fn are_the_loops(loops: [List<Crossing>], points: [Point3], triangles: [Triangle]) -> Bool {
  // Each side of a loop, including the one that closes it, runs across one of the triangles.
  is_none_made_up = every edges in loops {
    edges.size > 0 and every i in 0..edges.size {
      any triangle in triangles { runs_across(points, triangle, side_of(edges, i)) }
    }
  }

  // Each triangle that the plane goes through has such a side.
  is_none_left_out = every triangle in triangles {
    if is_cut_through(points, triangle) {
      any edges in loops {
        any i in 0..edges.size { runs_across(points, triangle, side_of(edges, i)) }
      }
    }
  }

  is_none_repeated =
    loops.sum(edges => edges.size) == triangles.count(triangle => is_cut_through(points, triangle))
  is_none_made_up and is_none_left_out and is_none_repeated
}

spec fn side_of(edges: [Crossing], i: Int) -> Step {
  require 0 <= i < edges.size

  Step { from: edges[i], to: edges[if i + 1 == edges.size { 0 } else { i + 1 }] }
}

spec fn is_cut_through(points: [Point3], triangle: Triangle) -> Bool {
  is_high(points, triangle.a) != is_high(points, triangle.b)
    or is_high(points, triangle.b) != is_high(points, triangle.c)
}

spec fn is_high(points: [Point3], corner: Int) -> Bool {
  points.get(corner) is some(point) and point.z > 0.0
}

// It enters by the edge that goes down, and leaves by the edge that comes up.
spec fn runs_across(points: [Point3], triangle: Triangle, step: Step) -> Bool {
  crosses(points, step.from)
    and has_edge(triangle, step.from.above, step.from.below)
    and crosses(points, step.to)
    and has_edge(triangle, step.to.below, step.to.above)
}

fn loops_across(points: [Point3], triangles: [Triangle]) -> List<List<Crossing>> {
  claim are_the_loops(result, points, triangles)

  next = steps_across(points, triangles)
  loops = join_loops(next)
  prove every edges in loops {
    every i in 0..edges.size { next.get(edges[i]) == side_of(edges, i).to }
  }

  prove every from, to in next {
    any triangle in triangles { runs_across(points, triangle, Step { from, to }) }
  }

  prove every from, to in next {
    any edges in loops {
      any i in 0..edges.size { side_of(edges, i) == Step { from, to } }
    }
  }

  loops
}

fn outline_through(points: [Point3], edges: [Crossing]) -> Outline {
  claim follows(result, edges, points)

  Outline { points: edges.map(edge => meeting_point(points[edge.above], points[edge.below])) }
}

// Where the line between two points on opposite sides of the plane goes through it.
pub fn meeting_point(above: Point3, below: Point3) -> Point2 {
  // The result is on that line to within rounding, unless the line all but lies in the plane.
  spec is_ordinary = above.z > 0.0
    and below.z <= 0.0
    and above.z - below.z >= 1e-9
    and is_nearby(above)
    and is_nearby(below)
  spec drop = above.z - below.z
  claim if is_ordinary {
    (result.x * drop - (below.x * above.z - above.x * below.z)).abs() <= 1e-9
      and (result.y * drop - (below.y * above.z - above.y * below.z)).abs() <= 1e-9
  }

  share = below.z / (below.z - above.z)
  below.xy() + (above.xy() - below.xy()) * share
}

// For each crossing, the next one along its outline.
fn steps_across(points: [Point3], triangles: [Triangle]) -> Map<Crossing, Crossing> {
  // No triangle that the plane goes through is left out, and no step is made up.
  claim every triangle in triangles {
    if is_cut_through(points, triangle) {
      any from, to in result { runs_across(points, triangle, Step { from, to }) }
    }
  }

  claim every triangle in triangles {
    if step_across(points, triangle) is some(step) { result.get(step.from) == step.to }
  }

  claim result.size == triangles.count(triangle => is_cut_through(points, triangle))

  claim every from, to in result {
    any triangle in triangles { step_across(points, triangle) == Step { from, to } }
  }

  var next = Map<Crossing, Crossing>()
  for triangle in triangles {
    step = step_across(points, triangle) else continue
    if next.put(step.from, step.to) is not none {
      panic("two triangles are on one side of an edge")
    }
  }

  next
}

// Going round the triangle, the outline enters by the edge that goes down and leaves by the edge
// that comes up. That puts the solid on its left.
fn step_across(points: [Point3], triangle: Triangle) -> Step? {
  claim (result is not none) == is_cut_through(points, triangle)
  claim if result is some(step) { runs_across(points, triangle, step) }

  Triangle { a, b, c } = triangle
  match (is_above(points[a]), is_above(points[b]), is_above(points[c])) {
    (true, false, false) => round_peak(a, b, c)
    (false, true, false) => round_peak(b, c, a)
    (false, false, true) => round_peak(c, a, b)
    (false, true, true) => round_dip(a, b, c)
    (true, false, true) => round_dip(b, c, a)
    (true, true, false) => round_dip(c, a, b)
    else => none
  }
}

fn round_peak(peak: Int, after: Int, before: Int) -> Step {
  Step { from: Crossing { above: peak, below: after }, to: Crossing { above: peak, below: before } }
}

fn round_dip(dip: Int, after: Int, before: Int) -> Step {
  Step { from: Crossing { above: before, below: dip }, to: Crossing { above: after, below: dip } }
}

fn join_loops(next: Map<Crossing, Crossing>) -> List<List<Crossing>> {
  // Each outline is closed, and together they use every crossing exactly once.
  claim every found in result { is_loop(found, next) }
  claim every crossing, _ in next {
    any found in result { found.has(crossing) }
  }

  claim result.sum(found => found.size) == next.size

  var loops = List<List<Crossing>>(), unused = copy next
  for start, _ in next {
    invariant every from, to in unused { next.get(from) == to and _rest.has(from) }
    invariant every found in loops { is_loop(found, next) }
    invariant every from, _ in next {
      unused.has(from) or any found in loops { found.has(from) }
    }

    invariant loops.sum(found => found.size) + unused.size == next.size

    if unused.has(start) { loops.push(take_loop(edit unused, start)) }
  }

  loops
}

fn take_loop(edit unused: Map<Crossing, Crossing>, start: Crossing) -> List<Crossing> {
  claim is_loop(result, old unused) and result[0] == start
  claim unused.size + result.size == old unused.size
  claim every from, to in unused { (old unused).get(from) == to }
  claim every from, _ in old unused { unused.has(from) != result.has(from) }

  var found = List<Crossing>(), at = start
  loop {
    invariant if found.is_empty() {
      at == start
    } else {
      found[0] == start and (old unused).get(found[found.size - 1]) == at
    }

    found.push(at)
    at = unused.swap_remove(at) else panic("the mesh isn't closed")
    if at == start { return found }
  }
}

spec fn crosses(points: [Point3], edge: Crossing) -> Bool {
  is_high(points, edge.above) and not is_high(points, edge.below)
}

spec fn has_edge(triangle: Triangle, from: Int, to: Int) -> Bool {
  (from, to) == (triangle.a, triangle.b)
    or (from, to) == (triangle.b, triangle.c)
    or (from, to) == (triangle.c, triangle.a)
}

spec fn is_loop(found: [Crossing], next: Map<Crossing, Crossing>) -> Bool {
  found.size > 0
    and next.get(found[found.size - 1]) == found[0]
    and every i in 1..found.size { next.get(found[i - 1]) == found[i] }
}

spec fn is_nearby(point: Point3) -> Bool {
  point.x.abs() <= 4.0 and point.y.abs() <= 4.0 and point.z.abs() <= 4.0
}
