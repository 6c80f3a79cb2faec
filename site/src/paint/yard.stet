// A citizen's yard, with the slice that was delivered to it put to use.
import math { tau }
import ../points { Point2, heading, polygon }
import ../rules/errand { Errand }
import ../rules/slice { Outline, Slice }
import ./brush { Brush, ink }
import ./citizen { coat_color, paint_citizen }
import ./town { yard_center, yard_radius }

type OnPieces = bare | border | spokes | plates
type InHoles = nothing | flock | beast | water
data Look { color: Text, on_pieces: OnPieces = :bare, in_holes: InHoles = :nothing }

table look_of(errand: Errand) -> Look {
  :rug    => Look { color: "#d9536f", on_pieces: :border }
  :table  => Look { color: "#c98b4e", on_pieces: :plates }
  :wheels => Look { color: "#e3b04b", on_pieces: :spokes }
  :pen    => Look { color: "#a9744a", in_holes: :flock }
  :door   => Look { color: "#5f86c9", on_pieces: :border }
  :stones => Look { color: "#9a9fb5" }
  :keep   => Look { color: "#aaa7bd", in_holes: :water }
  :stable => Look { color: "#cf7a58", in_holes: :beast }
  :stools => Look { color: "#b5699e", on_pieces: :border }
  :well   => Look { color: "#c2a484", in_holes: :water }
  :pond   => Look { color: "#7fb268", in_holes: :water }
  :statue => Look { color: "#edc24f" }
}

pub fn center_of(errand: Errand) -> Point2 { yard_center(Int(errand)) }

pub fn errand_at(place: Point2) -> Errand? {
  Errand.all.first_where(errand => (center_of(errand) - place).length() <= yard_radius)
}

pub fn paint_thing(brush: Brush, errand: Errand, slice: Slice, seconds: F64) {
  look = look_of(errand)
  if errand == :wheels { paint_cart(brush, slice) }
  for outline in slice.outlines {
    if outline.is_hole() { fill_hole(brush, outline, look.in_holes, seconds) }
  }

  brush.trace_slice(slice)
  brush.fill(look.color)
  brush.stroke(ink, 0.03)
  for outline in slice.outlines {
    if not outline.is_hole() { decorate_piece(brush, outline, look.on_pieces, seconds) }
  }
}

// The owner waits at the gate, and hops about once the thing has come.
pub fn paint_owner(brush: Brush, errand: Errand, is_happy: Bool, seconds: F64) {
  outward = center_of(errand).normalize_or_zero()
  sway = if is_happy { (seconds * 3.0 + F64(Int(errand))).sin() } else { 0.0 }
  place = center_of(errand) - outward * (yard_radius + 0.32 + 0.05 * sway.abs())
  facing = outward.y.atan2(outward.x) + 0.5 * sway + if is_happy { 0.0 } else { tau / 2.0 }
  paint_citizen(brush, place, 0.19, errand.sides, coat_color(1), facing)
}

pub fn paint_choice(brush: Brush, errand: Errand) {
  brush.trace(polygon(center_of(errand), yard_radius + 0.04, 64))
  brush.stroke("#f26b3a", 0.07)
}

fn paint_cart(brush: Brush, wheels: Slice) {
  hubs = wheels.outlines.map(wheel => disc_like(wheel).0)
  [front, back] = hubs else return
  side = (back - front).normalize_or_zero().perpendicular()
  brush.shape([front, back, back + side * 0.65, front + side * 0.65], "#b8763f", edge: 0.03)
  brush.line([front + side * 0.45, back + side * 0.45], ink, 0.015)
}

fn decorate_piece(brush: Brush, outline: Outline, ornament: OnPieces, seconds: F64) {
  (center, radius) = disc_like(outline)
  match ornament {
    :bare => {}
    :border => {
      brush.trace(outline.points.map(point => center.mix(point, 0.7)))
      brush.dash("#fff6e6", 0.025)
    }
    :spokes => for tip in polygon(center, radius * 0.85, 7, turn: seconds) {
      brush.line([center, tip], ink, 0.025)
    }
    :plates => for place in polygon(center, radius * 0.6, 6, turn: tau / 24.0) {
      brush.shape(polygon(place, 0.19, 16), "#fff6e6", edge: 0.015)
    }
  }
}

fn fill_hole(brush: Brush, outline: Outline, contents: InHoles, seconds: F64) {
  (center, radius) = disc_like(outline)
  match contents {
    :nothing => {}
    :water => brush.shape(outline.points, "#8fc9ea")
    :beast => paint_sheep(brush, center, seconds * 0.4 + center.x * 3.0)
    :flock => for i in 0..3 {
      angle = seconds * 0.2 + tau * F64(i) / 3.0
      paint_sheep(brush, center + heading(angle) * radius * 0.5, angle + tau / 4.0)
    }
  }
}

fn paint_sheep(brush: Brush, place: Point2, facing: F64) {
  brush.shape(polygon(place, 0.16, 9, turn: facing), "white", edge: 0.015)
  brush.shape(polygon(place + heading(facing) * 0.15, 0.07, 3, turn: facing), ink)
}

// The center and the radius of a disc that has the outline's place and area.
fn disc_like(outline: Outline) -> (Point2, F64) {
  points = if outline.is_hole() { outline.points.reversed() } else { copy outline.points }
  region = Slice { outlines: [Outline { points }] }
  (region.center(), (2.0 * region.area() / tau).sqrt())
}
