import test_tabs { BrowserTab, css, wait }
import ../playing {
  answer, begin_trial, client_on_show, come_back, enter_town, grades, picture, play_round, served,
  standing, wait_for_tick, wait_for_traveler,
}
import ../rules/candidate { suitable }
import ../rules/fog { Fog }

with test_tabs

// The names are the only place where any solid is named.
fn is_open(tab: BrowserTab) -> Bool {
  tab.is_visible("What was it?")
    and Solid.all.all(solid => tab.screen().split_text(solid.title).list().size == 2)
    and tab.count(css(".timeline")) == 0
    and tab.is_disabled("Kept slices")
    and not tab.is_visible("Leave the trial")
}

test "a visitor that gets away is still asked about, and the right name earns two points" {
  set_time_limit(2m)
  tab = enter_town()
  _ = begin_trial(tab)
  play_round(tab, none)
  wait(10s)
  expect is_open(tab) and picture(tab) == "The square, which is empty"
  expect tab.texts(css(".names button")) == Solid.all.map(solid => copy solid.title)
  expect standing(tab) == ["Round 1 of 5", "0 points"]
  answer(tab, "a trefoil knot")
  expect tab.is_visible("It was a trefoil knot.")
    and tab.is_visible("You were right, for 2 points.")
  expect standing(tab) == ["Round 1 of 5", "2 points"]
  expect tab.texts(css(".actions button")) == ["Next round"]
  tab.press("enter")
  expect wait_for_traveler(tab) == "Traveler 2" and standing(tab) == ["Round 2 of 5", "2 points"]
}

test "the timeline shades the steps from the fog's fall to the end of the attempt" {
  set_time_limit(2m)
  tab = enter_town()
  _ = begin_trial(tab)
  tick = each(120, 300)
  play_round(tab, tick)
  answer(tab, "a cone")
  expect tab.is_visible("You were wrong: you said a cone.")
  fall = Fog(suitable(1), 1).fall
  if tick < fall {
    expect tab.count(css(".fogged")) == 0
  } else {
    (track, shade) = (tab.bounding_box(css(".track")), tab.bounding_box(css(".fogged")))
    expect ((shade.x - track.x) / track.width * 600.0).is_near(F64(fall), 1.0)
    expect ((shade.x + shade.width - track.x) / track.width * 600.0).is_near(300.0, 1.0)
  }
}

test "a key that's pressed again and held doesn't answer, and a reload keeps only the slice" {
  set_time_limit(2m)
  tab = enter_town()
  _ = begin_trial(tab)
  tab.set_frame_rate(30)
  tab.click("Call the visitor")
  wait_for_tick(260)
  key = each("space", "enter")
  tab.press(key)
  wait(200ms)
  tab.key_down(key)
  for _ in 0..10 {
    wait(300ms)
    tab.key_repeat(key)
  }

  tab.key_up(key)
  tab.press(key)
  expect tab.is_visible("Your slice is kept. You get one answer.")
  expect is_open(tab) and picture(tab) == "The square, where your slice has 4 pieces and no holes"
  come_back(tab)
  expect served(tab) == "1 served"
  tab.click("Kept slices")
  expect grades(tab) == ["★★★ 100%"]
  tab.click("Close")
  expect begin_trial(tab) == "Traveler 2" and standing(tab) == ["Round 1 of 5", "0 points"]
}

test "nor does a finger or a mouse that goes on pressing where Freeze was" {
  set_time_limit(2m)
  tab = enter_town()
  tab.resize(390, 800)
  tab.set_frame_rate(10)
  _ = begin_trial(tab)
  tab.click("Call the visitor")
  wait_for_tick(120)
  button = tab.bounding_box("Freeze")
  (x, y) = (button.x + button.width / 2.0, button.y + 15.0)
  is_finger = each(false, true)
  for held in each([50ms, 50ms, 50ms, 50ms, 50ms, 50ms], [3s, 50ms, 3s, 50ms, 50ms, 50ms]) {
    if is_finger {
      tab.finger_down(css("main"), x, y)
      wait(held)
      tab.finger_up()
    } else {
      tab.point_at(css("main"), x, y)
      tab.pointer_down()
      wait(held)
      tab.pointer_up()
    }

    wait(400ms)
    expect is_open(tab)
  }

  // There is a name in that place, and after a pause it can be chosen.
  wait(1s)
  tab.point_at(css("main"), x, y)
  tab.pointer_down()
  tab.pointer_up()
  wait(1.4s)
  expect tab.is_visible("It was a trefoil knot.")
}

test "the twelve names fit a phone without scrolling, and the keyboard can choose one" {
  set_time_limit(2m)
  tab = enter_town()
  tab.resize(390, 800)
  _ = begin_trial(tab)
  play_round(tab, 60)
  boxes = tab.bounding_boxes(css(".names button"))
  expect boxes.size == 12
  for box in boxes {
    expect box.y + box.height <= 800.0 and box.x + box.width <= 390.0
  }

  expect tab.is_focused(css("#question"))
  for _ in 0..9 { tab.press("tab") }
  tab.press("space")
  wait(1.4s)
  expect tab.is_visible("You were right, for 2 points.") and tab.is_focused("Next round")
}

test "a trial can be left from a reveal, and its traveler then waits" {
  tab = enter_town()
  _ = begin_trial(tab)
  play_round(tab, 60)
  tab.click("a cube")
  expect not tab.is_visible("Leave the trial")
  wait(1.4s)
  tab.click("Leave the trial")
  expect client_on_show(tab) == "Widow Isosceles" and tab.is_visible("1 traveler is waiting")
}
