// Steps that the page's tests share.
import test_tabs { BrowserTab, css, open_tab, wait }

// The sound is turned off, since it would move the test to Chromium, which is much slower.
pub fn enter_town() -> BrowserTab {
  tab = open_tab("/")
  tab.set_frame_rate(20)
  if tab.attribute("Sound", "aria-pressed") == "true" { tab.click("Sound") }
  tab.click("Enter the town")
  tab
}

// Waits through the lead-in, and then until the pass is at this tick. At 20 frames a second, it
// stops at every third one.
pub fn wait_for_tick(tick: Int) { wait(Duration.from_ms(1510 + tick * 1000 / 60)) }

pub fn picture(tab: BrowserTab) -> Text { tab.attribute(css("canvas"), "aria-label") else "" }

// Plays the request that's on show, presses at this tick, and waits for the reveal.
pub fn freeze_at(tab: BrowserTab, tick: Int) {
  tab.click(if tab.is_visible("Try again") { "Try again" } else { "Call the visitor" })
  wait_for_tick(tick)
  tab.press("space")
  wait(1.3s)
}

pub fn tally(tab: BrowserTab) -> List<Text> { tab.texts(css(".tally dd")) }

pub fn choose(tab: BrowserTab, thing: Str) { tab.click(css(".errands [data-tip='{thing}']")) }
