// Whatever a mouse can do, a keyboard can do too.
import test_tabs { BrowserTab, TestColor, css, open_tab, role, wait }
import ./playing { begin_trial, freeze_at, play_round, wait_for_tick }
import ./rules/round { Screen }
import ./solids/solid { Solid }

with test_tabs

// Each tab has a browser of its own, so that it doesn't hear what another saves.
fn tab_at(screen: Screen, browser: Str) -> BrowserTab {
  tab = open_tab("/", browser: browser)
  tab.set_frame_rate(10)
  tab.click("Sound")
  if screen != :welcome { tab.click("Enter the town") }
  if screen == :seeking { tab.click("The trial by fog") }
  if screen is :briefing | :naming { _ = begin_trial(tab) }
  if screen == :naming { play_round(tab, 6) }
  if screen == :reveal { freeze_at(tab, 60) }
  if screen == :watching {
    tab.click("Call the visitor")
    wait_for_tick(60)
  }

  tab
}

// Every button with its state, as in "Sound, on".
fn buttons(tab: BrowserTab) -> List<Text> {
  tab.screen().split('[').list()[1..].map(rest => rest.cut(']').0.cut(':').0)
}

fn all_on_show(tab: BrowserTab) -> List<Text> { buttons(tab) + tab.texts(css(".stage, .panel")) }

test "Space and Enter do what a click does, on every button of every screen" {
  set_time_limit(2m)

  // The summary is five rounds away, so its one button is tried in summary.tests.
  screen = each(Screen.all.filter(other => other != :summary))
  clicked = tab_at(screen, "mouse")

  // The twelve requests' buttons are all alike, so the table's stands for them, as the cube's does
  // for the names.
  targets = buttons(clicked)
    .filter(label => label.contains("table") or not label.contains("stars"))
    .filter(label => label == "a cube" or not Solid.all.any(solid => solid.title == label))
    .map(label => role(:button, label.replace(", on", "")))
    .filter(target => clicked.count(target) == 1)
  target = each(targets)
  clicked.click(target)
  expected = all_on_show(clicked)
  clicked.close()
  for key in ["space", "enter"] {
    tab = tab_at(screen, key)
    tab.press_in(target, key)
    expect (key, all_on_show(tab)) == (key, expected)
    tab.close()
  }
}

test "Space still freezes the visitor after the sound has been changed" {
  tab = tab_at(:watching, "tab")
  sound = role(:button, "Sound")
  for _ in 0..2 {
    match each(0..2) {
      0 => tab.click(sound)
      else => tab.press_in(sound, "enter")
    }
  }

  expect tab.is_visible("Freeze")
  tab.press("space")
  expect tab.is_visible("5.67 s early")
}

fn sample_of_picture(tab: BrowserTab) -> List<TestColor> {
  wait(100ms)
  List.filled_by(9, i => {
    tab.color_at(css("canvas"), 130.0 + 70.0 * F64(i % 3), 20.0 + 90.0 * F64(i / 3))
  })
}

test "keys turn, tilt and zoom the revealed view, each way" {
  set_time_limit(2m)
  tab = tab_at(:reveal, "tab")
  tab.resize(400, 900)
  wait(1s)
  (key, opposite) = each(("left", "right"), ("up", "down"), ("-", "+"))

  // The first key stops the view from drifting.
  tab.press_in(css("canvas"), key)
  before = sample_of_picture(tab)
  tab.press(key)
  expect sample_of_picture(tab) != before
  tab.press(opposite)
  expect sample_of_picture(tab) == before
}
