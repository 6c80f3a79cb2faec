// Paints shapes that lie in the town's plane, wherever the camera is.
import browser
import ../points { Point2, Point3 }
import ../rules/slice { Slice }
import ./camera { Lens }

pub const paper = "#f5ecd7"
pub const ink = "#2d2a4a"

pub data Brush { pen: CanvasRenderingContext2D, lens: Lens }

// Fills a polygon, and gives it an edge of ink. Widths are in the town's units.
pub fn Brush.shape(self, points: [Point2], color: Str, edge: F64 = 0.0) {
  @trace(points)
  @fill(color)
  if edge > 0.0 { @stroke(ink, edge) }
}

pub fn Brush.line(self, points: [Point2], color: Str, width: F64) {
  @pen.begin_path()
  @add_points(points)
  @stroke(color, width)
}

// The two `trace` methods start a path, for `fill` and `stroke` to paint.
pub fn Brush.trace(self, points: [Point2]) {
  @pen.begin_path()
  @add_points(points)
  @pen.close_path()
}

pub fn Brush.trace_slice(self, slice: Slice) {
  @pen.begin_path()
  for outline in slice.outlines {
    @add_points(outline.points)
    @pen.close_path()
  }
}

pub fn Brush.fill(self, color: Str) {
  @pen.fill_style = color
  @pen.fill()
}

pub fn Brush.stroke(self, color: Str, width: F64) {
  @pen.stroke_style = color
  @pen.line_width = width * @lens.scale
  @pen.stroke()
}

pub fn Brush.dash(self, color: Str, width: F64) {
  @pen.set_line_dash([2.5 * width * @lens.scale, 3.0 * width * @lens.scale])
  @stroke(color, width)
  @pen.set_line_dash(List<F64>())
}

// Paints whatever `paint` does, but more faintly. These calls don't nest.
pub fn Brush.faded(self, opacity: F64, paint: fn()) {
  if opacity <= 0.0 { return }
  @pen.global_alpha = min(opacity, 1.0)
  paint()
  @pen.global_alpha = 1
}

fn Brush.add_points(self, points: [Point2]) {
  for i, point in points {
    pixel = @lens.project(Point3.of(point, 0.0))
    if i == 0 { @pen.move_to(pixel.x, pixel.y) } else { @pen.line_to(pixel.x, pixel.y) }
  }
}
