import vectors { vec2 }
import ../points { Point2 }
import ./errand { Errand }
import ./shapes { winding }
import ./slice { Counts }
import ./survey { counts_of, survey }
import ./traveler

type Lean = Int where -9 <= it <= 9
type Leans = (Lean, Lean, Lean)
type EarlyTick = Int where 0 <= it < 40

fn direction(leans: Leans) -> Point3 { vec3(F64(leans.0), F64(leans.1), F64(leans.2)) }

// Whether a point of the plane is inside the solid, worked out with no slicing at all. From inside,
// a ray that goes straight up leaves the surface once more than it enters.
fn depth_in_solid(points: [Point3], triangles: [Triangle], place: Point2) -> Int {
  var depth = 0
  for triangle in triangles {
    (a, b, c) = (points[triangle.a], points[triangle.b], points[triangle.c])
    u = (b.xy() - place).cross(c.xy() - place)
    v = (c.xy() - place).cross(a.xy() - place)
    w = (a.xy() - place).cross(b.xy() - place)
    is_hit = (u > 0.0 and v > 0.0 and w > 0.0) or (u < 0.0 and v < 0.0 and w < 0.0)
    if is_hit and (u * a.z + v * b.z + w * c.z) / (u + v + w) > 0.0 {
      depth += if u > 0.0 { 1 } else { -1 }
    }
  }

  depth
}

// Every piece and hole, however small, is counted, measured and probed with a ray.
fn expect_true_regions(pass: Pass, tick: Tick) {
  points = pass.points_at(tick)
  triangles = pass.mesh.triangles()
  slice = pass.slice_at(tick)
  regions = survey(points, triangles)
  expect (tick, slice.counts()) == (tick, counts_of(regions))
  var area = 0.0
  for region in regions {
    depth = if region.is_inside { 1 } else { 0 }
    expect (tick, depth_in_solid(points, triangles, region.place)) == (tick, depth)
    expect (tick, winding(slice, region.place)) == (tick, depth)
    if region.is_inside { area += region.area }
  }

  expect slice.area().is_near(area, 1e-8)
}

fn expect_true_slice(pass: Pass, tick: Tick) {
  expect_true_regions(pass, tick)
  points = pass.points_at(tick)
  slice = pass.slice_at(tick)
  for row in -7..7 {
    for column in -7..7 {
      place = vec2(F64(column) + 0.4137, F64(row) + 0.6291) * 0.2
      expect winding(slice, place) == depth_in_solid(points, pass.triangles, place)
      expect 0 <= winding(slice, place) <= 1
    }
  }
}

fn sample_pass(solid: Solid) -> Pass {
  Pass(solid, Tumble { down: vec3(0.3, -0.8, 0.5), height: 0.1, spin: vec3(0.7, 0.4, -0.2) })
}

test "every solid's slices cover just the points that are inside it" {
  pass = sample_pass(each(Solid.all))
  for tick in [120, 300, 450] { expect_true_slice(pass, tick) }
}

test "that holds however it tumbles" (solid: Solid, down: Leans, spin: Leans, tick: Tick) {
  set_time_limit(2m)
  tumble = Tumble { down: direction(down) + 0.01, height: 0.0, spin: direction(spin) * 0.1 }
  expect_true_slice(Pass(solid, tumble), tick)
}

test "the pieces and holes are right at every step of every errand" {
  set_time_limit(2m)
  pass = each(Errand.all).pass()
  for tick in 0..=last_tick { expect_true_regions(pass, tick) }
}

test "they're right for travelers too" (number: u32, first: EarlyTick) {
  set_time_limit(2m)
  pass = traveler.pass_of(number)
  for tick in first..=last_tick by 40 { expect_true_regions(pass, tick) }
}

test "a pass starts wholly above the plane, ends wholly below, and wastes little time" {
  pass = sample_pass(each(Solid.all))
  expect pass.points_at(0).all(point => point.z > 0.0)
  expect pass.points_at(last_tick).all(point => point.z <= 0.0)
  expect not pass.slice_at(30).is_empty() and not pass.slice_at(last_tick - 30).is_empty()
}

fn middle_of_ring(down: Point3) -> Slice {
  pass = Pass(:ring, Tumble { down, height: 0.0, spin: vec3(0.5, 0.5, 0.0) })
  pass.slice_at(pass.tick_near(0.0))
}

test "a ring gives two discs on edge and a band when level, with the areas that geometry gives" {
  // The ring is scaled from a circle of radius 1 and a tube of radius 0.36.
  circle = 1.5 / 1.36
  tube = 0.36 * circle
  on_edge = middle_of_ring(vec3(1.0, 0.0, 0.0))
  expect on_edge.counts() == Counts { pieces: 2, holes: 0 }
  expect on_edge.area().is_near(2.0 * 3.1416 * tube * tube, 0.01)
  level = middle_of_ring(vec3(0.0, 0.0, 1.0))
  expect level.counts() == Counts { pieces: 1, holes: 1 }
  expect level.area().is_near(4.0 * 3.1416 * circle * tube, 0.02)
}
