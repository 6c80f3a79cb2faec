// When the chalk is lit, as it's read out and as it's painted.
import test_tabs { BrowserTab, TestColor, css, wait }
import vectors { vec2 }
import ./pixels { color_at, pixel_of, square_span, town_span }
import ./playing {
  begin_trial, call_with_a_frame_a_tick, choose, client_on_show, enter_town, picture, save_meeting,
  tally, wait_for_tick,
}
import ./paint/yard { center_of }
import ./points { Point2 }
import ./rules/candidate { suitable }
import ./rules/errand { Errand }
import ./rules/fog { Fog }
import ./rules/slice { Slice }

with test_tabs

fn is_said_to_be_lit(tab: BrowserTab) -> Bool { picture(tab).ends_with(", and the chalk is lit") }

// Watches a whole pass, and lists the ticks at which the chalk is said to light or to go out.
fn changes_of_chalk(tab: BrowserTab, is_slow: Bool = false) -> List<Int> {
  expect not is_said_to_be_lit(tab)
  call_with_a_frame_a_tick(tab, is_slow: is_slow)
  wait_for_tick(0, is_slow: is_slow)
  var changes = List<Int>(), was_lit = false
  for tick in 0..=600 {
    if is_said_to_be_lit(tab) != was_lit {
      changes.push(tick)
      was_lit = not was_lit
    }

    wait_for_tick(tick + 1, from: tick, is_slow: is_slow)
  }

  changes
}

test "a citizen's chalk is said to be lit at just the right steps, at either speed" {
  set_time_limit(2m)
  (thing, is_slow, changes) = each(
    ("A sheep pen", false, [128, 314]),
    ("A hexagonal table", false, [5, 596]),
    ("A stable of four stalls", false, [275, 326]),
    ("A stable of four stalls", true, [275, 326]),
  )
  tab = enter_town()
  if is_slow { tab.click("Half speed") }
  choose(tab, thing)
  expect changes_of_chalk(tab, is_slow: is_slow) == changes
}

fn meet_traveler_five() -> BrowserTab {
  tab = enter_town()
  for _ in 0..5 { tab.click("Meet a new traveler") }
  expect client_on_show(tab) == "Traveler 5"
  tab
}

test "so is a traveler's" {
  set_time_limit(2m)
  expect changes_of_chalk(meet_traveler_five()) == [313, 343]
}

test "the description says why a traveler's chalk has gone out" {
  set_time_limit(2m)
  tab = meet_traveler_five()
  call_with_a_frame_a_tick(tab)
  wait_for_tick(343)
  expect picture(tab) == "The square, where the slice has 1 piece and 1 hole"
}

type Look = absent | dashed_blue | unbroken_green | muddled

fn is_green(color: TestColor) -> Bool { color.g > color.r + 60 and color.g > color.b + 40 }

fn is_blue(color: TestColor) -> Bool { color.b > color.r + 60 and color.b > color.g + 30 }

// What's painted along a slice's outlines, going by forty places on each.
fn look_along(tab: BrowserTab, slice: Slice, span: F64 = square_span) -> Look {
  box = tab.bounding_box(css("canvas"))
  colors = slice.outlines.flat_map(outline => places_along(outline.points, 40)).map(place => {
    pixel = pixel_of(place, span, canvas: vec2(box.width, box.height))

    // Asking at a pixel's very edge can give its neighbor's color.
    color_at(tab, vec2(pixel.x.floor() + 0.5, pixel.y.floor() + 0.5))
  })

  (green, blue) = (colors.count(is_green), colors.count(is_blue))
  if green == colors.size { return :unbroken_green }
  if green > 0 or blue == colors.size { return :muddled }
  if blue > 0 { :dashed_blue } else { :absent }
}

fn places_along(corners: [Point2], count: Size) -> List<Point2> {
  List.filled_by(count, i => {
    (side, rest) = (i * corners.size / count, i * corners.size % count)
    corners[side].mix(corners[(side + 1) % corners.size], F64(rest) / F64(count))
  })
}

fn on_a_phone() -> BrowserTab {
  tab = enter_town()
  tab.resize(390, 800)
  tab.set_frame_rate(10)
  tab
}

test "on a phone, the pen's chalk turns green and back on the very step" {
  set_time_limit(3m)
  pen = Errand.pen.request().wanted
  tab = on_a_phone()
  choose(tab, "A sheep pen")
  call_with_a_frame_a_tick(tab)
  wait_for_tick(127)
  expect look_along(tab, pen) == :dashed_blue
  wait_for_tick(128, from: 127)
  expect look_along(tab, pen) == :unbroken_green
  wait_for_tick(313, from: 128)
  expect look_along(tab, pen) == :unbroken_green
  wait_for_tick(314, from: 313)
  expect look_along(tab, pen) == :dashed_blue
}

test "the chalk is lit for a pen that's too unlike, and goes out at the press" {
  set_time_limit(2m)
  pen = Errand.pen.request().wanted
  tab = on_a_phone()
  choose(tab, "A sheep pen")
  tab.set_frame_rate(30)
  tab.click("Call the visitor")
  wait_for_tick(200)
  expect picture(tab) == "The square, where the slice has 1 piece and 1 hole, and the chalk is lit"
  expect look_along(tab, pen) == :unbroken_green
  tab.press("space")
  wait(40ms)
  expect look_along(tab, pen) == :dashed_blue and not is_said_to_be_lit(tab)
  wait(1.3s)
  expect tab.is_visible("Not accepted") and tally(tab).last() == "40%"
}

// An errand's request, as it's chalked in its yard.
fn in_yard(errand: Errand) -> Slice {
  wanted = errand.request().wanted
  (low, high) = wanted.bounds()
  wanted.placed(wanted.center() + center_of(errand) - (low + high) / 2.0)
}

test "before the call, the table's outlines in the square and in its yard are dashed blue" {
  set_time_limit(2m)
  tab = on_a_phone()
  choose(tab, "A hexagonal table")
  wait(1.5s)
  expect look_along(tab, Errand.table.request().wanted, span: town_span) == :dashed_blue
  expect look_along(tab, in_yard(:table), span: town_span) == :dashed_blue
}

// The table's yard is out of the picture during a pass, but a wide window takes in the pen's.
test "a yard's outline stays dashed blue while the square's is lit" {
  set_time_limit(2m)
  errand = each(Errand.table, Errand.pen)
  tab = enter_town()
  tab.resize(1800, 400)
  tab.set_frame_rate(10)
  choose(tab, errand.thing)
  tab.click("Call the visitor")
  wait_for_tick(132)
  expect look_along(tab, errand.request().wanted) == :unbroken_green
  expect look_along(tab, in_yard(:pen)) == :dashed_blue
}

test "with the chalk off there's none to light, and the pen still earns 100%" {
  set_time_limit(2m)
  tab = on_a_phone()
  tab.click("Chalk outline")
  choose(tab, "A sheep pen")
  tab.set_frame_rate(30)
  tab.click("Call the visitor")
  wait_for_tick(284)
  expect look_along(tab, Errand.pen.request().wanted) == :absent
  expect picture(tab) == "The square, where the slice has 1 piece and 1 hole"
  tab.press("space")
  wait(1.3s)
  expect tally(tab).last() == "100%"
}

test "in a trial the chalk goes out as the fog falls, though the hidden counts are still right" {
  set_time_limit(3m)
  cube = suitable(2)
  (request, fall) = (cube.commission.request, Fog(cube, 1).fall)
  tab = on_a_phone()
  save_meeting(tab, 1)
  expect begin_trial(tab) == "Traveler 2"
  call_with_a_frame_a_tick(tab)
  wait_for_tick(fall - 1)
  expect look_along(tab, request.wanted) == :unbroken_green and is_said_to_be_lit(tab)
  wait_for_tick(fall, from: fall - 1)
  expect request.verdict_at(fall) != :miscounted
  expect look_along(tab, request.wanted) == :dashed_blue
  expect picture(tab) == "The square, hidden by fog"

  // Nor does it light for the question, when the fog lifts on a slice that's accepted.
  wait_for_tick(cube.first_accepted, from: fall)
  expect look_along(tab, request.wanted) == :dashed_blue
  tab.press("space")
  tab.set_frame_rate(10)
  wait(1s)
  expect look_along(tab, request.wanted) == :dashed_blue and not is_said_to_be_lit(tab)
}

test "the hint says what green means if the chalk is on, and a phone shows all of it" {
  set_time_limit(2m)
  (is_trial, shows_chalk, advice) = each(
    (
      false,
      true,
      "Wait until the visitor fills the chalk outline. Green means the right pieces and holes. ",
    ),
    (false, false, ""),
    (
      true,
      true,
      "The visitor goes on in the fog, so judge the moment. Before the fog, green means the right pieces and holes. ",
    ),
    (true, false, "The visitor goes on in the fog, so judge the moment. "),
  )
  tab = on_a_phone()
  if not shows_chalk { tab.click("Chalk outline") }
  if is_trial { _ = begin_trial(tab) } else { choose(tab, "A sheep pen") }
  tab.click("Call the visitor")
  expect tab.texts(css(".hint"))
    == ["{advice}You get one press: this button, Space, or a tap on the town."]
  hint = tab.bounding_box(css(".hint"))
  expect hint.y + hint.height <= 800.0 and not hint.overlaps(tab.bounding_box("Freeze"))
}
