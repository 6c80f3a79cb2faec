// The trial's fog, which drifts over the square. It's given no slice, so its look can't betray one.
import browser
import math { tau }
import ../points { Point2, Point3, heading }
import ../solids/solid { reach }
import ./brush { Brush }

const puff_count = 14

pub fn paint_mist(brush: Brush, thickness: F64, seconds: F64) {
  brush.faded(thickness, () => {
    for i in 0..puff_count {
      own = F64(i * i) * 1.3
      way = heading(tau * F64(i) / F64(puff_count) + seconds * 0.07)
      radius = 0.8 + 0.15 * (seconds * 0.6 + own).sin()
      paint_puff(brush, way * (1.6 + 0.12 * own.cos()), radius, "#c3c6dc", core: 0.3)
    }

    // This one is opaque wherever a slice can be.
    paint_puff(brush, Point2.zero(), (reach + 0.1) / 0.8, "#c3c6dc", core: 0.8)
    for i in 0..puff_count {
      own = F64(i * i) * 0.9
      drift = seconds * (0.16 + 0.07 * own.sin()) + own
      place = heading(drift) * (0.35 + 1.1 * F64(i) / F64(puff_count))
      paint_puff(
        brush,
        place,
        0.7 + 0.2 * own.cos(),
        if i % 3 == 0 { "#b3b7d2" } else { "#e4e6f2" },
      )
    }
  })
}

// A puff is solid for the `core` share of its radius, and fades from there. Fog is only ever seen
// from straight above, so it's round on the screen too.
fn paint_puff(brush: Brush, place: Point2, radius: F64, color: Str, core: F64 = 0.0) {
  pen = brush.pen
  center = brush.lens.project(Point3.of(place, 0.0))
  pixels = radius * brush.lens.scale
  shade = pen.create_radial_gradient(center.x, center.y, 0, center.x, center.y, pixels)
  shade.add_color_stop(core, color)
  shade.add_color_stop(1, "{color}00")
  pen.fill_style = shade
  pen.fill_rect(center.x - pixels, center.y - pixels, 2.0 * pixels, 2.0 * pixels)
}
