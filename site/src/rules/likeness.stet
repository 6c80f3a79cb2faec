// Measures how alike two slices are: the ground that both cover, as a share of the ground that
// either covers. The citizens put the two centers together and turn one slice until it fits best.
// They can't resize it, and since they live in a plane, they can't flip it over.
import math { tau }
import ../points { Point2, heading }
import ./slice { Slice }

// Shapes are sampled along rays from their centers, so turning one only renumbers its rays.
const ray_count = 180

pub type Percent = Int where 0 <= it <= 100

// `turn` is the angle by which the offered slice fits best.
pub data Fit { likeness: Percent, turn: F64 }

// A place where a ray meets an outline. `sign` is 1 where it leaves the shape and -1 where it
// enters, and `ground` is in proportion to the area of the ray's wedge up to there.
data Hit { ground: F64, sign: F64 }

// The same, before the share is rounded.
data Overlap { share: F64, turn: F64 }

pub fn best_fit(offered: Slice, wanted: Slice) -> Fit {
  wanted_rays = cast_rays(wanted, 0.0)

  // Small pieces that are far from the center would lose several points to a turn that's one degree
  // out, so turns of less than a whole ray are tried too.
  var best = Overlap { share: 0.0, turn: 0.0 }
  for part in [0.0, 0.25, 0.5, 0.75] {
    overlap = best_overlap(offered, angle_of(1) * part, wanted_rays)
    if overlap.share > best.share { best = overlap }
  }

  Fit { likeness: (best.share * 100.0).round().to_int_clamped(0, 100), turn: best.turn }
}

// Tries the offered slice at `nudge`, and at each whole number of rays beyond that.
fn best_overlap(offered: Slice, nudge: F64, wanted_rays: [List<Hit>]) -> Overlap {
  offered_rays = cast_rays(offered, nudge)
  var most_shared = 0.0, best_shift = 0
  for shift in 0..ray_count {
    shared = shared_ground(offered_rays, wanted_rays, shift)
    if shared > most_shared { (most_shared, best_shift) = (shared, shift) }
  }

  either = ground(offered_rays) + ground(wanted_rays) - most_shared
  share = if either > 0.0 { most_shared / either } else { 0.0 }
  Overlap { share, turn: nudge + angle_of(best_shift) }
}

fn angle_of(ray: Int) -> F64 { tau * F64(ray) / F64(ray_count) }

fn cast_rays(slice: Slice, turn: F64) -> List<List<Hit>> {
  centered = slice.placed(Point2.zero(), turn: turn)
  List.filled_by(ray_count, ray => hits_along(centered, angle_of(ray)))
}

fn hits_along(slice: Slice, angle: F64) -> List<Hit> {
  direction = heading(angle)
  var hits = List<Hit>()
  for outline in slice.outlines {
    for i, from in outline.points {
      to = outline.points[(i + 1) % outline.points.size]
      from_left = direction.cross(from)
      to_left = direction.cross(to)
      if (from_left > 0.0) == (to_left > 0.0) { continue }
      distance = from.mix(to, from_left / (from_left - to_left)).dot(direction)
      if distance <= 0.0 { continue }
      hits.push(Hit { ground: distance * distance, sign: if to_left > 0.0 { 1.0 } else { -1.0 } })
    }
  }

  hits
}

fn ground(rays: [List<Hit>]) -> F64 {
  var total = 0.0
  for hits in rays {
    for hit in hits { total += hit.sign * hit.ground }
  }

  total
}

// Each hit adds or takes away a wedge that starts at the center, and two such wedges overlap by the
// smaller one. So the hits needn't be in order.
fn shared_ground(offered: [List<Hit>], wanted: [List<Hit>], shift: Int) -> F64 {
  var total = 0.0
  for ray, hits in offered {
    for hit in hits {
      for other in wanted[(ray + shift) % ray_count] {
        total += hit.sign * other.sign * min(hit.ground, other.ground)
      }
    }
  }

  total
}
