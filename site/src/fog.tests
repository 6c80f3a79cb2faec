// What's seen, heard and read out as the fog falls.
import test_tabs { BrowserTab, css, wait }
import ./pixels { color_in_square, is_slice }
import ./playing {
  begin_trial, call_with_a_frame_a_tick, enter_town, picture, save_meeting, tally, wait_for_tick,
  wait_for_traveler,
}
import ./points { heading, polygon }
import ./rules/candidate { suitable }
import ./rules/fog { Fog }
import ./rules/shapes { winding }
import ./sound { Speaker }

data Listener {}

Listener is Speaker {
  fn play(self, _step: Size, _volume: F64, _delay: F64) {}
}

with test_tabs, Speaker = Listener {}

const in_fog = "The square, hidden by fog"

test "the bells and the counts follow the knot, but only until the fog falls" {
  set_time_limit(2m)
  tab = enter_town()
  tab.click("Sound")
  is_trial = each(false, true)
  if is_trial { _ = begin_trial(tab) } else { tab.click("Meet a new traveler") }
  tab.click("Call the visitor")
  wait_for_tick(225)
  expect Speaker.play.calls.size > 1 and tally(tab).size == 2
  wait_for_tick(240, from: 225)
  notes = Speaker.play.calls.size
  var screens = Set<Text>()
  for _ in 0..119 {
    screens.add(tab.screen())
    wait(50ms)
  }

  wait(1s)
  if is_trial {
    expect Speaker.play.calls.size == notes and screens.size == 1
    expect screens.keys()[0].contains(in_fog) and not screens.keys()[0].contains("need")
  } else {
    expect Speaker.play.calls.size >= notes + 4 and screens.size >= 4
  }
}

// The tick at which the fog is first reported, with a frame for each one from `earliest` on.
fn fall_of_fog(tab: BrowserTab, earliest: Int) -> Int {
  call_with_a_frame_a_tick(tab)
  wait_for_tick(earliest)
  var tick = earliest
  while picture(tab) != in_fog and tick < 600 {
    wait_for_tick(tick + 1, from: tick)
    tick += 1
  }

  tick
}

test "the fog falls on the first round's traveler, or on the one who takes their place" {
  set_time_limit(2m)
  tab = enter_town()
  _ = begin_trial(tab)
  (number, low, high) = each((1, 228, 238), (2, 166, 176))
  if number == 2 {
    save_meeting(tab, 1)
    wait(200ms)
  }

  expect wait_for_traveler(tab) == "Traveler {number}"
  fall = fall_of_fog(tab, low - 5)
  expect low <= fall <= high and fall == Fog(suitable(number), 1).fall
}

// These spiral out over the square, as far as the crowd.
const samples = List.filled_by(120, i => heading(F64(i) * 2.4) * 2.05 * (F64(i) / 119.0).sqrt())

// Calls the visitor of a trial's first round, with the travelers before this one already met.
fn watch(number: Int, browser: Str) -> BrowserTab {
  tab = enter_town(browser: browser)
  tab.resize(400, 900)
  tab.set_frame_rate(10)
  tab.click("Chalk outline")
  for met in 1..number { save_meeting(tab, met) }
  tab.click("The trial by fog")
  wait(3s)
  expect wait_for_traveler(tab) == "Traveler {number}"
  tab.click("Call the visitor")
  tab
}

fn expect_true_slice(tab: BrowserTab, tick: Int) {
  slice = suitable(1).commission.request.pass.slice_at(tick)
  var inside = 0
  for place in samples.filter(place => place.length() < 1.6) {
    near = Set.of(polygon(place, 0.04, 8).map(corner => winding(slice, corner)))
    if near.size == 1 { expect is_slice(color_in_square(tab, place)) == near.has(1) }
    if not near.has(0) { inside += 1 }
  }

  expect inside > 2
}

test "before the fog gathers, the square shows the true slice" {
  set_time_limit(2m)
  tab = watch(1, "tab")
  wait_for_tick(210)
  expect_true_slice(tab, 210)
}

test "in the fog, a knot's pass and a cube's look just the same, and the fog drifts" {
  set_time_limit(3m)
  [knot, cube] = [1, 2].map(number => {
    tab = watch(number, "browser {number}")
    wait_for_tick(240)
    pictures = [2.7s, 1.5s, 0s].map(pause => {
      colors = samples.map(place => color_in_square(tab, place))
      wait(pause)
      colors
    })

    tab.close()
    pictures
  }) else panic("there are two")

  expect knot == cube and knot[0] != knot[1]
}

test "the fog lifts on the kept slice, with the town still flat" {
  set_time_limit(2m)
  tab = watch(1, "tab")
  wait_for_tick(264)
  tab.press("space")
  wait(3s)
  expect_true_slice(tab, 264)

  // Once the camera has swung out, there's sky in the picture's corner.
  expect tab.color_at(css("canvas"), 2.0, 2.0).a == 255
  tab.click("a cone")
  wait(2.5s)
  expect tab.color_at(css("canvas"), 2.0, 2.0).a == 0
}
