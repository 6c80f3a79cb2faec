// Finds a slice's pieces and holes a second way, for other tests to compare with. It joins no
// loops, uses no outline's direction, and samples no grid, so no speck is too small for it.
//
// Each triangle that the plane goes through leaves a wall. Lines through the ends of all the walls
// divide the plane into strips, and the walls divide each strip into plots, which are outside and
// inside by turns. Plots that touch across a line belong to the same region.
import vectors { vec2 }
import ../points { Point2, Point3, heading }
import ../solids/mesh { Triangle }
import ./slice { Counts }

// A piece, a hole, or the ground round them all. `place` is the middle of its largest plot.
pub data Region { is_inside: Bool, area: F64, place: Point2 }

// `from` is to the left of `to`.
data Wall { from: Point2, to: Point2 }

// The lowest and the highest y along each side of a plot.
data Plot { left: (F64, F64), right: (F64, F64), region: Region }

// Anything narrower than this is only rounding.
const hair = 1e-11

// No solid reaches this far.
const horizon = 10.0

// The plane is turned by this angle, so that a cube's walls don't run along the strips.
const askew = 0.4321

pub fn counts_of(regions: [Region]) -> Counts {
  Counts {
    pieces: regions.count(region => region.is_inside),
    holes: regions.count(region => not region.is_inside) - 1,
  }
}

pub fn survey(points: [Point3], triangles: [Triangle]) -> List<Region> {
  walls = triangles.filter_map(triangle => wall_in([
    points[triangle.a],
    points[triangle.b],
    points[triangle.c],
  ]))
  var lines: List<F64> = [-horizon, horizon]
  for wall in walls { lines.extend([wall.from.x, wall.to.x]) }
  lines.sort_with((a, b) => a < b)

  var plots = List<Plot>(), leaders = List<Int>(), last_strip = 0
  for i in 1..lines.size {
    if lines[i] - lines[i - 1] < hair { continue }
    strip = plots.size
    for plot in plots_between(walls, lines[i - 1], lines[i]) {
      leaders.push(plots.size)
      for other in last_strip..strip {
        if do_touch(plots[other], plot) {
          leaders[leader_of(leaders, plots.size)] = leader_of(leaders, other)
        }
      }

      plots.push(plot)
    }

    last_strip = strip
  }

  var groups = Map<Int, List<Region>>()
  for i, plot in plots {
    groups.get_or_insert(leader_of(leaders, i), []).push(plot.region)
  }

  groups.values().map(merged)
}

fn wall_in(corners: [Point3]) -> Wall? {
  var ends = List<Point2>()
  for high in corners {
    for low in corners {
      if high.z > 0.0 and low.z <= 0.0 {
        ends.push(
          ((low.xy() * high.z - high.xy() * low.z) / (high.z - low.z)).rotate(heading(askew))
        )
      }
    }
  }

  [a, b] = ends else return none
  if a.x < b.x { Wall { from: a, to: b } } else { Wall { from: b, to: a } }
}

fn Wall.y_at(self, x: F64) -> F64 {
  @from.y + (@to.y - @from.y) * (x - @from.x) / (@to.x - @from.x)
}

fn plots_between(walls: [Wall], left: F64, right: F64) -> List<Plot> {
  middle = (left + right) / 2.0
  var fences = walls
    .filter(wall => wall.from.x < middle < wall.to.x)
    .map(wall => (wall.y_at(left), wall.y_at(right)))
  fences.extend([(-horizon, -horizon), (horizon, horizon)])
  fences.sort_with((a, b) => a.0 + a.1 < b.0 + b.1)
  List.filled_by(fences.size - 1, i => {
    (low, high) = (fences[i], fences[i + 1])
    region = Region {
      is_inside: i % 2 == 1,
      area: (right - left) * (high.0 + high.1 - low.0 - low.1) / 2.0,
      place: vec2(middle, (low.0 + low.1 + high.0 + high.1) / 4.0).rotate(heading(-askew)),
    }

    Plot { left: (low.0, high.0), right: (low.1, high.1), region }
  })
}

fn do_touch(before: Plot, after: Plot) -> Bool {
  before.region.is_inside == after.region.is_inside
    and min(before.right.1, after.left.1) - max(before.right.0, after.left.0) > hair
}

fn leader_of(leaders: [Int], plot: Int) -> Int {
  var at = plot
  while leaders[at] != at { at = leaders[at] }
  at
}

fn merged(parts: List<Region>) -> Region {
  var largest = parts[0], area = 0.0
  for part in parts {
    area += part.area
    if part.area > largest.area { largest = part }
  }

  Region { ..largest, area }
}
