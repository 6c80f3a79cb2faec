// The town itself: a round sheet with a square in the middle, a ring of houses and a ring of yards.
import math { tau }
import random
import ../points { Point2, heading, polygon }
import ./brush { Brush, ink, paper }
import ./citizen { coat_color, paint_citizen }

pub const town_radius = 8.0
pub const square_radius = 2.25
pub const yard_radius = 1.55

const yard_distance = 6.15
const street_count = 12
const floor_colors: List<Text> = ["#f3d3b5", "#d5dfc0", "#d3dbe8", "#ecd0d3", "#f1e0a8"]

data Plot { center: Point2, radius: F64, turn: F64 }

const houses = scatter([(2.95, 0.42), (4.02, 0.5)], seed: 1)
const trees = scatter([(4.88, 0.17), (7.25, 0.33), (7.76, 0.13)], seed: 2)

// The yards are numbered clockwise from the top.
pub fn yard_center(number: Int) -> Point2 { heading(street_angle(F64(number))) * yard_distance }

fn street_angle(number: F64) -> F64 { tau / 4.0 - tau * number / F64(street_count) }

// Puts a plot between each two streets, for each pair of a distance and a radius.
fn scatter(rings: [(F64, F64)], seed: Int) -> List<Plot> {
  var rng = random.new(seed), plots = List<Plot>()
  for (distance, radius) in rings {
    for street in 0..street_count {
      angle = street_angle(F64(street) + 0.44 + 0.12 * rng.float())
      size = radius * (0.85 + 0.2 * rng.float())
      plots.push(Plot {
        center: heading(angle) * distance,
        radius: size,
        turn: angle + rng.float() - 0.5,
      })
    }
  }

  plots
}

// The ground is paper when `glassiness` is 0, and at 1 it lets what's below it show through.
pub fn paint_ground(brush: Brush, glassiness: F64) {
  rim = polygon(Point2.zero(), town_radius, 120)
  if glassiness > 0.0 {
    brush.shape(rim, "#9aa0f04d")
    brush.stroke("#d9dcff", 0.02)
    paint_streets(brush, paving: "#ffffff12", grass: "#c8f0b41f", lines: "#ffffff38")
  }

  brush.faded(1.0 - glassiness, () => {
    brush.shape(rim, paper)
    paint_streets(brush, paving: "#fdf9ef", grass: "#e1e7c2", lines: "#e6d9bb")
  })
}

fn paint_streets(brush: Brush, paving: Str, grass: Str, lines: Str) {
  for street in 0..street_count {
    way = heading(street_angle(F64(street)))
    side = way.perpendicular() * 0.15
    (start, end) = (way * (square_radius - 0.005), way * (yard_distance - yard_radius + 0.005))
    brush.shape([start - side, end - side, end + side, start + side], paving)
    brush.shape(polygon(yard_center(street), yard_radius, 48), grass)
  }

  brush.shape(polygon(Point2.zero(), square_radius, 96), paving)
  brush.stroke(lines, 0.012)
  brush.trace(polygon(Point2.zero(), 1.7, 96))
  brush.stroke(lines, 0.012)
  for way in polygon(Point2.zero(), 1.0, 36) {
    brush.line([way * 1.7, way * square_radius], lines, 0.01)
  }
}

pub fn paint_buildings(brush: Brush, seconds: F64) {
  for i, house in houses { paint_house(brush, house, i, seconds) }
  for tree in trees { paint_tree(brush, tree) }
}

// A flat house has no roof, so whoever is at home can be seen from above.
fn paint_house(brush: Brush, house: Plot, number: Int, seconds: F64) {
  corners = polygon(house.center, house.radius, 5, turn: house.turn)
  brush.shape(corners, floor_colors[number * 3 % floor_colors.size])
  walls = [
    corners[2].mix(corners[3], 0.72),
    corners[3],
    corners[4],
    corners[0],
    corners[1],
    corners[2],
    corners[2].mix(corners[3], 0.28),
  ]
  brush.line(walls, ink, 0.022)
  brush.line([corners[1], corners[1].mix(corners[4], 0.4)], ink, 0.012)
  if number % 3 == 1 { return }

  pacing = seconds * 0.3 + F64(number)
  place = house.center + heading(pacing) * 0.05 - heading(house.turn) * 0.08
  paint_citizen(brush, place, 0.085, 3 + number % 4, coat_color(number), pacing + tau / 4.0)
}

fn paint_tree(brush: Brush, tree: Plot) {
  leaves = List.filled_by(42, i => {
    angle = tau * F64(i) / 42.0
    tree.center
      + heading(angle + tree.turn) * tree.radius * (0.82 + 0.18 * (3.5 * angle).sin().abs())
  })

  brush.shape(leaves, "#a9c48a", edge: 0.012)
  brush.shape(polygon(tree.center, tree.radius * 0.16, 8), "#7c6a55")
}
