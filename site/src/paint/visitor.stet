// The visitor, as the town sees it and as it really is.
import ../rules/slice { Slice }
import ./brush { Brush, ink }

const slice_color = "#f26b3a"
const edge_color = "#fff6e6"
const chalk_tint = "#2f62c412"

pub fn paint_slice(brush: Brush, slice: Slice) {
  brush.trace_slice(slice)
  brush.fill(slice_color)
  brush.stroke(ink, 0.022)
}

// This goes under the upper half of the solid, and so only shows where it meets a surface that's in
// sight. Even there the solid covers its inner half.
pub fn paint_waterline(brush: Brush, slice: Slice, opacity: F64) {
  brush.trace_slice(slice)
  brush.faded(opacity, () => {
    brush.stroke(slice_color, max(0.064, 7.5 / brush.lens.scale))
    brush.stroke(edge_color, max(0.04, 5.0 / brush.lens.scale))
  })
}

// The upper half of the solid hides its own slice, so that's shown again faintly, as if through
// glass.
pub fn paint_slice_through_solid(brush: Brush, slice: Slice, opacity: F64) {
  brush.trace_slice(slice)
  brush.faded(0.27 * opacity, () => brush.fill(slice_color))
  brush.faded(0.4 * opacity, () => brush.stroke(edge_color, max(0.008, 1.0 / brush.lens.scale)))
}

// The outline that a citizen has drawn on the ground, to show what's wanted.
pub fn paint_chalk(brush: Brush, slice: Slice) {
  brush.trace_slice(slice)
  brush.fill(chalk_tint)
  brush.dash("#2f62c4", max(0.018, 1.3 / brush.lens.scale))
}

// Green alone is hard to tell from the slice's orange, so the line has a pale rim.
pub fn paint_lit_chalk(brush: Brush, slice: Slice) {
  width = max(0.028, 2.4 / brush.lens.scale)
  brush.trace_slice(slice)
  brush.fill(chalk_tint)
  brush.stroke(edge_color, 1.7 * width)
  brush.stroke("#0a8a3a", width)
}

// The slice that a press has kept stays in the plane while its solid moves on.
pub fn paint_kept(brush: Brush, slice: Slice) {
  brush.trace_slice(slice)
  brush.fill("#ffd9c455")
  brush.stroke("#ffb08f", 0.014)
}

// Earlier outlines linger like the contours on a map, and hint at the solid's shape. `age` runs
// from 0 to 1, by when the outline has faded away.
pub fn paint_echo(brush: Brush, slice: Slice, age: F64) {
  brush.trace_slice(slice)
  brush.faded(0.5 * (1.0 - age), () => brush.stroke("#b8431c", 0.009))
}
