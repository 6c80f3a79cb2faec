import test_tabs { BrowserTab, TestColor, css, open_tab, wait }
import vectors { vec2 }
import ./paint/yard { center_of }
import ./pixels { color_in_square, color_in_town, is_slice, press_in_town }
import ./playing { choose, enter_town, freeze_at, wait_for_tick }
import ./points { Point2, polygon }
import ./rules/errand { Errand }
import ./rules/shapes { winding }
import ./yards { Yard }

with test_tabs

const paving = TestColor { r: 253, g: 249, b: 239, a: 255 }
const wood = TestColor { r: 201, g: 139, b: 78, a: 255 }

// The window makes the canvas 400 pixels each way.
fn small_town() -> BrowserTab {
  tab = enter_town()
  tab.resize(400, 900)
  tab.set_frame_rate(10)
  tab
}

fn is_gold(color: TestColor) -> Bool { color.a > 200 and color.r > color.g > color.b + 40 }

test "the ring is seen only as two wheels, until the camera swings out" {
  set_time_limit(2m)
  tab = small_town()
  choose(tab, "A pair of wheels")
  tab.click("Call the visitor")
  wait_for_tick(282)

  // The ring stands over the whole line between its two discs, whose centers are 1.1 from its own.
  expect is_slice(color_in_square(tab, vec2(0.0, 1.1)))
  expect is_slice(color_in_square(tab, vec2(0.0, -1.1)))
  for y in [-0.5, 0.0, 0.5] { expect color_in_square(tab, vec2(0.0, y)) == paving }

  // The top of the ring is then 1.1 above the plane, and is gold.
  tab.press("space")
  wait(2.5s)
  expect is_gold(tab.color_at(css("canvas"), 200.0, 112.0))

  // Wound to its end, the ring has sunk out of that place.
  tab.type("Moment in the pass", "600")
  wait(200ms)
  expect not is_gold(tab.color_at(css("canvas"), 200.0, 112.0))

  // At the start it hangs over the square, but it's gone as soon as another try begins.
  tab.type("Moment in the pass", "0")
  wait(200ms)
  expect is_gold(tab.color_at(css("canvas"), 150.0, 80.0))
  tab.click("Try again")
  wait(100ms)
  expect not is_gold(tab.color_at(css("canvas"), 150.0, 80.0))
}

test "a slice that's accepted goes to its yard, and one that's refused doesn't" {
  set_time_limit(2m)
  tab = small_town()
  choose(tab, "A hexagonal table")
  freeze_at(tab, 60)
  tab.click("Skip for now")
  wait(2.5s)

  // The table's yard is at one o'clock.
  expect color_in_town(tab, vec2(3.075, 5.326)) != wood
  choose(tab, "A hexagonal table")
  freeze_at(tab, 300)
  tab.click("Next request")
  wait(2.5s)
  expect color_in_town(tab, vec2(3.075, 5.326)) == wood
}

// A place that's well inside one of the table's slices and well outside another, in its yard.
fn place_only_in(inner: Slice, outer: Slice) -> Point2 {
  [inside, outside] = [inner, outer].map(
    slice => on_its_way(Yard { errand: :table, slice, is_delivered: true }, 1.0)
  ) else panic("there are two")
  for row in -70..70 {
    for column in -70..70 {
      place = center_of(:table) + vec2(F64(column), F64(row)) * 0.02
      if polygon(place, 0.05, 8)
          .all(near => winding(inside, near) == 1 and winding(outside, near) == 0) {
        return place
      }
    }
  }

  panic("the slices are too alike")
}

test "a yard has the slice that was kept, and not the one that was wanted" {
  set_time_limit(2m)
  request = Errand.table.request()
  place = place_only_in(request.wanted, request.pass.slice_at(258))
  tab = small_town()
  for (tick, is_wood) in [(258, false), (300, true)] {
    choose(tab, "A hexagonal table")
    freeze_at(tab, tick)
    tab.click("Next request")
    wait(2.5s)
    expect (color_in_town(tab, place) == wood) == is_wood
  }
}

test "pressing a yard chooses its request" {
  tab = small_town()
  wait(1.5s)
  press_in_town(tab, vec2(6.15, 0.0))
  expect tab.texts(css("h2")) == ["A sheep pen"]
}

test "dragging turns the revealed view, but can't tip the flat one" {
  set_time_limit(2m)
  tab = small_town()
  freeze_at(tab, 60)
  wait(1s)
  expect tab.color_at(css("canvas"), 200.0, 2.0).a == 0

  // Looking down from above, the sky is out of the picture.
  tab.point_at(css("canvas"), 200.0, 20.0)
  tab.pointer_down()
  tab.point_at(css("canvas"), 200.0, 220.0)
  wait(200ms)
  expect tab.color_at(css("canvas"), 200.0, 2.0).a > 0

  tab.press_in("Try again", "enter")
  tab.point_at(css("canvas"), 200.0, 2.0)
  wait(1.4s)
  expect tab.color_at(css("canvas"), 200.0, 2.0).a == 255
}

test "the arrow keys turn the revealed view too" {
  set_time_limit(2m)
  tab = small_town()
  freeze_at(tab, 60)
  wait(1s)
  expect tab.color_at(css("canvas"), 200.0, 2.0).a == 0
  for _ in 0..5 { tab.press_in(css("canvas"), "up") }
  wait(200ms)
  expect tab.color_at(css("canvas"), 200.0, 2.0).a > 0
}

test "the chalk outline marks the request in the square, unless it's turned off" {
  tab = small_town()
  choose(tab, "A pair of wheels")
  wait(1.5s)
  expect color_in_town(tab, vec2(0.0, 1.1)) != paving
    and color_in_town(tab, vec2(0.0, 0.0)) == paving
  tab.click("Chalk outline")
  wait(200ms)
  expect color_in_town(tab, vec2(0.0, 1.1)) == paving
}

test "with reduced motion, the camera cuts instead of swinging" {
  tab = small_town()
  tab.set_reduced_motion(true)
  tab.click("Call the visitor")
  wait(200ms)
  expect tab.color_at(css("canvas"), 2.0, 2.0).a == 255
}

test "the wheel zooms out until the whole town is seen floating" {
  tab = open_tab("/")
  tab.resize(400, 900)
  wait(100ms)
  expect tab.color_at(css("canvas"), 200.0, 395.0).a > 0
  for _ in 0..8 { tab.scroll_by(css("canvas"), 0, 500) }
  wait(100ms)
  expect tab.color_at(css("canvas"), 200.0, 395.0).a == 0
}
