// The solid and its slice as they're seen from outside, checked against lines of sight.
import test_tabs { BrowserTab, TestColor, open_blank_tab, wait }
import ./paint/camera { Camera, Lens }
import ./pixels { color_at }
import ./playing { choose, freeze_at }
import ./points { Point2, Point3, polygon }
import ./rules/client { Client }
import ./rules/pass { Pass, Tick }
import ./rules/shapes { winding }
import ./rules/welcome { welcome_pass }
import ./viewpoint

with test_tabs

// With reduced motion the camera stays put, and the window makes the canvas 400 pixels each way.
fn still_tab() -> BrowserTab {
  tab = open_blank_tab()
  tab.resize(400, 900)
  tab.set_reduced_motion(true)
  tab.set_frame_rate(10)
  tab.visit("/")
  tab
}

fn reveal_of(client: Client, pressed: Tick, needle: Tick) -> BrowserTab {
  tab = still_tab()
  tab.click("Sound")
  tab.click("Enter the town")
  match client {
    :citizen(errand) => choose(tab, errand.thing)
    :traveler(number) => for _ in 0..number { tab.click("Meet a new traveler") }
  }

  freeze_at(tab, pressed)
  tab.type("Moment in the pass", "{needle}")
  wait(200ms)
  tab
}

// What ought to be in the picture.
data Sight { lens: Lens, points: List<Point3>, triangles: List<List<Point3>> }

fn sight_of(pass: Pass, tick: Tick, camera: Camera) -> Sight {
  lens = Camera { ..camera, aim: 0.6 * pass.height_at(tick) }.lens(400.0, 400.0)
  points = pass.points_at(tick)
  triangles = pass.mesh.triangles().map(triangle => {
    [triangle.a, triangle.b, triangle.c].map(corner => points[corner])
  })

  Sight { lens, points, triangles }
}

// The heights at which the line from the eye through this pixel meets the solid.
fn Sight.heights_at(self, pixel: Point2) -> List<F64> {
  eye = @lens.eye()
  offset = (pixel - @lens.origin) / @lens.scale
  way = @lens.right * offset.x - @lens.up * offset.y - eye
  @triangles.filter_map(corners => {
    (a, b, c) = (corners[0] - eye, corners[1] - eye, corners[2] - eye)
    (u, v, w) = (way.dot(b.cross(c)), way.dot(c.cross(a)), way.dot(a.cross(b)))
    if min(u, min(v, w)) < 0.0 and max(u, max(v, w)) > 0.0 { return none }
    eye.z + (a.z * u + b.z * v + c.z * w) / (u + v + w)
  })
}

// Whether the solid is at this pixel. It's none if the pixel is too near its edge to say.
fn Sight.covers(self, pixel: Point2) -> Bool? {
  hits = polygon(pixel, 2.5, 6).count(near => not @heights_at(near).is_empty())
  if hits == 6 { true } else if hits == 0 { false } else { none }
}

// Only the solid and the crowd round the square are opaque, give or take the seams between facets.
fn expect_solid(tab: BrowserTab, sight: Sight, pixels: [Point2]) {
  var seen = Set<Bool>()
  for pixel in pixels {
    is_covered = sight.covers(pixel) else continue
    if sight.lens.place_at(pixel) is some(place) and 1.6 < place.length() < 2.4 { continue }
    expect (pixel, color_at(tab, pixel).a >= 250) == (pixel, is_covered)
    seen.add(is_covered)
  }

  expect seen.size == 2
}

// Pixels just inside and just outside the solid's farthest point, in each direction.
fn Sight.extremes(self) -> List<Point2> {
  pixels = @points.map(point => @lens.project(point))
  polygon(Point2.zero(), 1.0, 12).flat_map(way => {
    var farthest = pixels[0]
    for pixel in pixels {
      if pixel.dot(way) > farthest.dot(way) { farthest = pixel }
    }

    [farthest - way * 5.0, farthest + way * 5.0]
  })
}

test "the cube is posed for the needle's step, and the triangle doesn't stick out of it" {
  set_time_limit(2m)
  client = Client.citizen(:table)
  pass = client.request().pass
  sight = sight_of(pass, 149, viewpoint.outside(client))
  corners = pass.slice_at(149).outlines[0].points.map(at => sight.lens.project(Point3.of(at, 0.0)))
  tab = reveal_of(client, 300, 149)
  expect_solid(tab, sight, sight.extremes() + corners.flat_map(corner => polygon(corner, 6.0, 6)))
}

test "the solid that's revealed is the client's own, wherever the needle is" {
  set_time_limit(2m)
  client = each(Client.citizen(:pen), Client.traveler(1), Client.traveler(2))
  tab = reveal_of(client, 90, 0)
  for tick in [59, 263, 449] {
    tab.type("Moment in the pass", "{tick}")
    wait(200ms)
    sight = sight_of(client.request().pass, tick, viewpoint.outside(client))
    expect_solid(tab, sight, sight.extremes())
  }
}

// It swings between these ticks, and lingers at each.
test "the welcome screen's solid moves along its own pass" {
  set_time_limit(2m)
  tab = still_tab()
  for (time, tick) in [(3.9s, 499), (7.9s, 40)] {
    wait(time)
    sight = sight_of(welcome_pass(), tick, viewpoint.opening)
    expect_solid(tab, sight, sight.extremes())
  }
}

// Gold has nearly as much green as red, and the slice's orange has under half.
test "the teacup's near rim is gold all the way across the sheep pen" {
  set_time_limit(2m)
  client = Client.citizen(:pen)
  pass = client.request().pass
  sight = sight_of(pass, 282, viewpoint.outside(client))
  slice = pass.slice_at(282)
  tab = reveal_of(client, 282, 282)

  // These are the mesh's points on the very lip of the cup.
  var top = 0.0, crossings = 0
  for point in pass.mesh.points { top = max(top, point.z) }
  for i, point in pass.mesh.points {
    pixel = sight.lens.project(sight.points[i])
    place = sight.lens.place_at(pixel) else continue
    if point.z < top - 0.02 or winding(slice, place) == 0 { continue }
    color = color_at(tab, pixel)
    expect color.g * 10 > color.r * 7 and color.g > color.b + 40
    crossings += 1
  }

  expect crossings >= 4
}

fn Sight.hides_plane_at(self, pixel: Point2) -> Bool { @heights_at(pixel).any(z => z > 0.001) }

fn is_bold(color: TestColor) -> Bool { color.r > 245 and color.g > 225 and color.b > 205 }

test "the slice's outline is bold where it's in sight, and nowhere behind the solid" {
  set_time_limit(2m)
  (client, tick) = each(
    (Client.citizen(:pen), 282),
    (Client.citizen(:table), 149),
    (Client.citizen(:stable), 300),
    (Client.traveler(1), 260),
  )
  pass = client.request().pass
  sight = sight_of(pass, tick, viewpoint.outside(client))
  tab = reveal_of(client, 90, tick)
  middles = pass.slice_at(tick).outlines.flat_map(outline => {
    corners = outline.points
    List.filled_by(corners.size, i => corners[i].mix(corners[(i + 1) % corners.size], 0.5))
  })

  var in_sight = 0, hidden = 0
  for i in 0..middles.size by middles.size.ceil_div(24) {
    pixel = sight.lens.project(Point3.of(middles[i], 0.0))
    round_about = polygon(pixel, 1.7, 8)
    if not sight.hides_plane_at(pixel) {
      expect (pixel, round_about.any(near => is_bold(color_at(tab, near)))) == (pixel, true)
      in_sight += 1
    } else if polygon(pixel, 3.0, 8).all(near => sight.hides_plane_at(near)) {
      expect (pixel, is_bold(color_at(tab, pixel))) == (pixel, false)
      hidden += 1
    }
  }

  expect in_sight > 0 and hidden > 0
}

test "the whole triangle shows faintly through the cube, out to its corners" {
  set_time_limit(2m)
  client = Client.citizen(:table)
  pass = client.request().pass
  sight = sight_of(pass, 149, viewpoint.outside(client))
  slice = pass.slice_at(149)
  tab = reveal_of(client, 300, 149)
  for corner in slice.outlines[0].points {
    color = color_at(tab, sight.lens.project(Point3.of(corner.mix(slice.center(), 0.3), 0.0)))

    // The cube's blue is at least 75 above its red, and the slice's orange is 184 below it.
    expect -10 < color.b - color.r < 60
  }
}
