// The citizens are polygons, each with one eye.
import math { tau }
import ../points { Point2, heading, polygon }
import ./brush { Brush, ink }

const crowd_size = 17
const coat_colors: List<Text> = ["#7fb2d9", "#e9c46a", "#9cc5a1", "#c9a7d8", "#e8a5b0", "#79c2bd"]

pub fn coat_color(number: Size) -> Text { coat_colors[number % coat_colors.size] }

pub fn paint_citizen(brush: Brush, place: Point2, size: F64, sides: Size, color: Str, facing: F64) {
  // A triangle fills less of its circle than the others do.
  radius = if sides == 3 { size * 1.25 } else { size }
  brush.shape(polygon(place, radius, sides, turn: facing), color, edge: size * 0.12)
  brush.shape(polygon(place + heading(facing) * size * 0.2, size * 0.36, 12), "white")
  brush.shape(polygon(place + heading(facing) * size * 0.32, size * 0.19, 10), ink)
}

// The crowd stands round the square and watches `sight`, or peers about if there's none. It dances
// while `joy` runs from 0 to 1.
pub fn paint_crowd(brush: Brush, sight: Point2?, seconds: F64, joy: F64) {
  for i in 0..crowd_size {
    own = F64(i * i) * 0.7
    angle = tau * F64(i) / F64(crowd_size) + 0.08 * own.sin() + 0.04 * (seconds * 0.4 + own).sin()
    leap = 0.12 * (joy * tau * 1.5).sin().abs()
    place = heading(angle) * (1.97 + 0.08 * own.cos() - leap)
    look = (sight else heading(own + 1.5 * (seconds * 0.8 + own).sin()) * 1.6) - place
    twirl = joy * tau * if i % 2 == 0 { 2.0 } else { -2.0 }
    size = 0.105 + 0.02 * (own * 3.0).sin()
    paint_citizen(brush, place, size, 3 + i * 3 % 5, coat_color(i), look.y.atan2(look.x) + twirl)
  }
}
