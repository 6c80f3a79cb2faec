// The lighthouse lies flat like everything else, on a headland beyond the town's rim.
import vectors { vec2 }
import ../points { Point2, polygon }
import ../rules/scorecard { lamp_count }
import ./brush { Brush, ink, paper }

// This corner is in the picture of the whole town, whatever the window's shape.
const headland = vec2(6.72, 6.68)
const headland_radius = 1.5

const foot = headland + vec2(0.0, -1.25)
const story_height = 0.42

// The ground is as `paint_ground` has it.
pub fn paint_headland(brush: Brush, glassiness: F64) {
  shore = polygon(headland, headland_radius, 48)
  brush.faded(glassiness, () => brush.shape(shore, "#9aa0f04d"))
  brush.faded(1.0 - glassiness, () => {
    brush.shape([vec2(5.0, 6.1), vec2(6.1, 5.0), vec2(6.7, 5.4), vec2(5.4, 6.7)], paper)
    brush.shape(shore, paper)
    brush.shape(polygon(headland, headland_radius - 0.1, 48), "#b9d3e8")
  })
}

// The lamps are lit from the foot up.
pub fn paint_lighthouse(brush: Brush, lit: Int) {
  for story in 0..lamp_count {
    (low, high) = (corner(story), corner(story + 1))
    walls = [low, high, mirrored(high), mirrored(low)]
    brush.shape(walls, if story % 2 == 0 { "#d9536f" } else { "#fdf9ef" }, edge: 0.03)
  }

  eave = corner(lamp_count) + vec2(0.14, 0.0)
  brush.shape([eave, vec2(foot.x, eave.y + 0.5), mirrored(eave)], ink, edge: 0.03)
  for story in 0..lamp_count {
    place = lamp_place(story)
    if story < lit { brush.shape(polygon(place, 0.3, 20), "#ffe58a80") }
    brush.shape(
      polygon(place, 0.16, 16),
      if story < lit { "#ffd84a" } else { "#4a4770" },
      edge: 0.02,
    )
  }
}

pub fn lamp_place(story: Int) -> Point2 { foot + vec2(0.0, story_height * (F64(story) + 0.5)) }

// The right-hand corner at the bottom of a story. The tower narrows as it rises.
fn corner(story: Int) -> Point2 {
  foot + vec2(0.52 - 0.045 * F64(story), story_height * F64(story))
}

fn mirrored(point: Point2) -> Point2 { vec2(2.0 * foot.x - point.x, point.y) }
