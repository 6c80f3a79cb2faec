// Where the warning is, on screens of each size.
import test_tabs { BoundingBox, BrowserTab, css, open_blank_tab, wait }
import ../playing { answer, begin_trial, play_round, standing, wait_for_tick, wait_for_traveler }

with test_tabs

fn phone(width: Int, height: Int) -> BrowserTab {
  tab = open_blank_tab()
  tab.add_touch_screen()
  tab.resize(width, height)
  tab.visit("/")
  tab.set_frame_rate(10)
  tab.click("Sound")
  tab.set_storage_full(true)
  tab
}

// Every warning on the page, whoever draws it.
fn warnings(tab: BrowserTab, within: Str = "body") -> List<BoundingBox> {
  target = css("{within} [role=alert]", showing: "couldn't be saved")
  if tab.count(target) == 0 { [] } else { tab.bounding_boxes(target) }
}

fn expect_clear_warning(tab: BrowserTab, width: Int, height: Int, within: Str = "body") {
  expect not warnings(tab, within).is_empty()
  for box in warnings(tab, within) {
    expect box.x >= 0.0 and box.x + box.width <= F64(width)
    expect box.y >= 0.0 and box.y + box.height <= F64(height)
    expect not tab.bounding_boxes(css("{within} button")).any(button => button.overlaps(box))
  }
}

test "on a phone whose storage is full, a tap on Freeze keeps the trial's slice" {
  set_time_limit(4m)
  (width, height) = each((390, 664), (360, 640), (844, 390))
  tab = phone(width, height)
  tab.click("Enter the town")
  _ = begin_trial(tab)
  tab.set_frame_rate(15)
  tab.click("Call the visitor")
  place = tab.bounding_box("Freeze")
  always(() => tab.bounding_box("Freeze") == place, () => wait_for_tick(260))
  expect not warnings(tab).any(box => box.overlaps(place))
  tab.finger_down("Freeze", place.width / 2.0, place.height / 2.0)
  tab.finger_up()
  wait(1.2s)
  expect tab.texts(css(".panel hgroup > *")) == ["What was it?", "You get one answer."]
  expect_clear_warning(tab, width, height)
  answer(tab, "a trefoil knot")
  expect standing(tab) == ["Round 1 of 5", "5 points"]
}

test "no warning covers a button on any screen, or the square in a pass, and Freeze stays put" {
  set_time_limit(5m)
  (width, height) = each((340, 600), (844, 390), (320, 256), (1280, 800))
  tab = phone(width, height)

  // A setting is refused here and in the pass, and so are the slices, the meetings and the trial.
  tab.click("Sound")
  expect_clear_warning(tab, width, height)
  tab.click("Enter the town")
  expect_clear_warning(tab, width, height)
  tab.click("The trial by fog")
  expect_clear_warning(tab, width, height)
  _ = wait_for_traveler(tab)
  expect_clear_warning(tab, width, height)
  tab.click("Call the visitor")
  place = tab.bounding_box("Freeze")
  always(
    () => tab.bounding_box("Freeze") == place and warnings(tab).is_empty(),
    () => {
      for _ in 0..2 { tab.click("Sound") }
      wait_for_tick(60)
    },
  )

  tab.press("space")
  wait(1.2s)
  for round in 1..=5 {
    if round > 1 { play_round(tab, 60) }
    expect_clear_warning(tab, width, height)
    answer(tab, "a finger")
    expect_clear_warning(tab, width, height)
    tab.click(if round < 5 { "Next round" } else { "See the summary" })
  }

  wait(1.4s)
  expect_clear_warning(tab, width, height)
  tab.click("Kept slices")
  wait(500ms)
  expect_clear_warning(tab, width, height, within: "dialog")
}
