// Where the warning is, on screens of each size.
import test_tabs { BoundingBox, BrowserTab, css, open_blank_tab, role, wait }
import ../playing { answer, begin_trial, standing, wait_for_tick }

with test_tabs

fn phone(width: Int, height: Int) -> BrowserTab {
  tab = open_blank_tab()
  tab.add_touch_screen()
  tab.resize(width, height)
  tab.visit("/")
  tab.set_frame_rate(10)
  tab.click("Sound")
  tab.set_storage_full(true)
  tab
}

// Every warning on the page, whoever draws it.
fn warnings(tab: BrowserTab) -> List<BoundingBox> {
  target = css("[role=alert]", showing: "couldn't be saved")
  if tab.count(target) == 0 { [] } else { tab.bounding_boxes(target) }
}

fn expect_clear_warning(tab: BrowserTab, width: Int, height: Int) {
  expect not warnings(tab).is_empty()
  for box in warnings(tab) {
    expect box.x >= 0.0 and box.x + box.width <= F64(width)
    expect box.y >= 0.0 and box.y + box.height <= F64(height)
    expect not tab.bounding_boxes(role(:button)).any(button => button.overlaps(box))
  }
}

test "on a phone whose storage is full, a tap on Freeze keeps the trial's slice" {
  set_time_limit(4m)
  (width, height) = each((390, 664), (360, 640), (844, 390))
  tab = phone(width, height)
  tab.click("Enter the town")
  _ = begin_trial(tab)
  tab.set_frame_rate(15)
  tab.click("Call the visitor")
  place = tab.bounding_box("Freeze")
  always(() => tab.bounding_box("Freeze") == place, () => wait_for_tick(260))
  expect not warnings(tab).any(box => box.overlaps(place))
  tab.finger_down("Freeze", place.width / 2.0, place.height / 2.0)
  tab.finger_up()
  wait(1.2s)
  expect tab.is_visible("What was it?")
  expect_clear_warning(tab, width, height)
  answer(tab, "a trefoil knot")
  expect standing(tab) == ["Round 1 of 5", "5 points"]
}
