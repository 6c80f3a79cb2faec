// What the page says when the browser refuses to save.
import test_tabs { BrowserTab, becomes_true, css, wait }
import ./playing {
  Play, begin_trial, bests, choose, enter_town, fifteen, freeze_at, play_trial, score,
}

with test_tabs

fn is_warned(tab: BrowserTab) -> Bool {
  wait(100ms)
  if tab.is_visible("Dismiss") { tab.click("Dismiss") }
  tab.screen().contains("couldn't be saved")
}

fn is_warned_in_cabinet(tab: BrowserTab) -> Bool {
  tab.click("Kept slices")
  is_shown = tab.has_text(css("dialog"), "couldn't be saved")
  expect not (is_shown and tab.has_text(css("dialog"), "throws nothing away"))
  tab.click("Close")
  is_shown
}

fn next_visit() -> BrowserTab {
  tab = enter_town()
  tab.hide()
  expect becomes_true(10s, () => not tab.screen().contains("still counting"))
  tab
}

test "the warning stays until the refused slices have been saved" {
  set_time_limit(2m)
  tab = enter_town()
  tab.set_frame_rate(30)
  tab.set_storage_full(true)
  for tick in [400, 300] {
    freeze_at(tab, tick)
    expect is_warned(tab)
    tab.click("Next request")
    expect is_warned(tab) and is_warned_in_cabinet(tab)
  }

  tab.set_storage_full(false)
  choose(tab, "A sheep pen")
  expect is_warned(tab)
  freeze_at(tab, 284)
  expect not is_warned(tab) and not is_warned_in_cabinet(tab)
  next = next_visit()
  expect score(next) == ["3 of 12 delivered", "9 of 36 stars"] and not is_warned(next)
}

test "a refused trial keeps the warning up until it's saved with the next trial" {
  set_time_limit(5m)
  tab = enter_town()
  tab.set_storage_full(true)
  _ = begin_trial(tab)
  _ = play_trial(tab, fifteen)
  tab.click("See the summary")
  wait(1.4s)
  expect is_warned(tab)
  tab.set_storage_full(false)
  tab.click("Back to the town")
  choose(tab, "A hexagonal table")
  freeze_at(tab, 300)
  tab.click("Next request")
  expect is_warned(tab) and bests(next_visit())[0] == "none yet"

  _ = begin_trial(tab)
  expect is_warned(tab)
  _ = play_trial(tab, List<Play>.filled(5, (none, "a cube")))
  expect not is_warned(tab) and bests(next_visit())[0] == "15 of 25"
}
