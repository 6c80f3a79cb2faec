// How the page's tests read the canvas.
import test_tabs { BrowserTab, TestColor, css }
import vectors { vec2 }
import ./points { Point2 }

// How far the picture reaches from its middle, in the town's units, with the camera straight above.
// They're written out here, so that a slip in viewpoint.stet doesn't move the tests too.
pub const town_span = 8.32
pub const square_span = 2.295

// A window of 400 by 900 gives the canvas this size.
const small_canvas = vec2(400.0, 400.0)

// Where a place in the town is seen from straight above.
pub fn pixel_of(place: Point2, span: F64, canvas: Point2 = small_canvas) -> Point2 {
  scale = min(canvas.x, canvas.y) / 2.0 / span
  vec2(canvas.x / 2.0 + place.x * scale, canvas.y / 2.0 - place.y * scale)
}

pub fn color_at(tab: BrowserTab, pixel: Point2) -> TestColor {
  tab.color_at(css("canvas"), pixel.x, pixel.y)
}

pub fn color_in_town(tab: BrowserTab, place: Point2) -> TestColor {
  color_at(tab, pixel_of(place, town_span))
}

pub fn color_in_square(tab: BrowserTab, place: Point2) -> TestColor {
  color_at(tab, pixel_of(place, square_span))
}

// The chalk outline tints the ground inside it a little.
pub fn is_slice(color: TestColor) -> Bool { color.r > 200 and color.g < 120 and color.b < 90 }

pub fn press_in_town(tab: BrowserTab, place: Point2) {
  pixel = pixel_of(place, town_span)
  tab.point_at(css("canvas"), pixel.x, pixel.y)
  tab.pointer_down()
  tab.pointer_up()
}
