// Steps that the page's tests share.
import json
import test_tabs { BrowserTab, becomes_true, css, open_tab, wait }

// The sound is turned off, since it would move the test to Chromium, which is much slower.
pub fn enter_town(browser: Str = "tab") -> BrowserTab {
  tab = open_tab("/", browser: browser)
  tab.set_frame_rate(20)
  if tab.attribute("Sound", "aria-pressed") == "true" { tab.click("Sound") }
  tab.click("Enter the town")
  tab
}

fn ticks_a_second(is_slow: Bool) -> Int {
  if is_slow { 30 } else { 60 }
}

// Waits until the pass is at this tick, from the call or else from an earlier tick. It only moves
// with a frame, so at 20 frames a second it stops at every third tick.
pub fn wait_for_tick(tick: Int, from: Int? = none, is_slow: Bool = false) {
  start = if from is some(earlier) { time_after_call(earlier, is_slow) } else { 0s }
  wait(time_after_call(tick, is_slow) - start)
}

// The lead-in takes a second and a half, and the rest makes sure that the tick's frame has come.
fn time_after_call(tick: Int, is_slow: Bool) -> Duration {
  1510ms + Duration.from_ms(tick * 1000 / ticks_a_second(is_slow))
}

// For a test that has to see every tick.
pub fn call_with_a_frame_a_tick(tab: BrowserTab, is_slow: Bool = false) {
  tab.set_frame_rate(ticks_a_second(is_slow))
  tab.click("Call the visitor")
}

pub fn picture(tab: BrowserTab) -> Text { tab.attribute(css("canvas"), "aria-label") else "" }

// Plays the request that's on show, presses at this tick, and waits for the reveal.
pub fn freeze_at(tab: BrowserTab, tick: Int) {
  tab.click(if tab.is_visible("Try again") { "Try again" } else { "Call the visitor" })
  wait_for_tick(tick)
  tab.press("space")
  wait(1.3s)
}

pub fn tally(tab: BrowserTab) -> List<Text> { tab.texts(css(".tally dd")) }

pub fn choose(tab: BrowserTab, thing: Str) { tab.click(css(".errands [data-tip='{thing}']")) }

// The area inside a drawing of one outline.
pub fn drawn_area(tab: BrowserTab, selector: Str) -> F64 {
  path = tab.attribute(css(selector), "d") else panic("there's no such drawing")
  corners = path.replace("M", "").replace("Z", "").split('L').list().map(corner => {
    corner.split(' ').list().filter_map(number => number.to_float())
  })

  var twice = 0.0
  for i, from in corners {
    to = corners[(i + 1) % corners.size]
    twice += from[0] * to[1] - from[1] * to[0]
  }

  twice.abs() / 2.0
}

pub fn score(tab: BrowserTab) -> List<Text> { tab.texts(css(".score span")) }

pub fn served(tab: BrowserTab) -> Text { tab.texts(css(".served")).join("") }

// Saves a meeting, as another tab would.
pub fn save_meeting(tab: BrowserTab, number: Int) {
  tab.store_file("meetings/{number}", json.fill(`{"traveler":?}`, number).bytes)
}

// The text that the storage has for these entries.
pub fn saved_text(entries: [Text], unreadable: [Text] = []) -> Text {
  json.object().raw_list("keepsakes", entries).raw_list("unreadable", unreadable).finish()
}

// The last line under each slice on the cabinet's first shelf, newest first.
pub fn grades(tab: BrowserTab) -> List<Text> { tab.texts(css("dialog li small:last-child")) }

// The same, as a player would find it on their next visit.
pub fn grades_next_time() -> List<Text> {
  tab = open_tab("/")
  wait(200ms)
  tab.click("Kept slices")
  found = grades(tab)
  tab.close()
  found
}

pub fn client_on_show(tab: BrowserTab) -> Text { tab.texts(css("figcaption")).join("") }

// For a test of what's shown before the background work has had any time.
pub fn come_back_at_once(tab: BrowserTab) {
  tab.reload()
  tab.click("Enter the town")
}

pub fn come_back(tab: BrowserTab) {
  come_back_at_once(tab)
  wait(200ms)
}

// Waits until the trial's round has a traveler, and says who that is.
pub fn wait_for_traveler(tab: BrowserTab) -> Text {
  expect becomes_true(10s, () => tab.is_visible("Call the visitor"))
  client_on_show(tab)
}

pub fn begin_trial(tab: BrowserTab) -> Text {
  tab.click("The trial by fog")
  wait_for_traveler(tab)
}

// Calls the visitor of a trial's round, presses at this tick if there is one, and waits until the
// names can be chosen.
pub fn play_round(tab: BrowserTab, tick: Int?, is_slow: Bool = false) {
  _ = wait_for_traveler(tab)

  // The frame rate is one at which a frame falls on the tick. With fewer than ten
  // frames a second, the game would slow down.
  goal = tick else 606
  tab.set_frame_rate(
    [10, 15, 20, 30].first_where(rate => goal * rate % ticks_a_second(is_slow) == 0) else 60
  )
  tab.click("Call the visitor")
  wait_for_tick(goal, is_slow: is_slow)
  if tick is not none { tab.press("space") }
  tab.set_frame_rate(10)
  wait(1.2s)
}

pub fn answer(tab: BrowserTab, name: Str) {
  tab.click(name)
  wait(1.4s)
}

// The round and the running score.
pub fn standing(tab: BrowserTab) -> List<Text> { tab.texts(css(".trial-bar :is(strong, span)")) }

// A round's press, if there is one, and its answer.
pub type Play = (Int?, Text)

// A trial of Travelers 1 to 5 that earns 15 points.
pub const fifteen: List<Play> = [
  (260, "a trefoil knot"), (400, "a cone"), (282, "a trefoil knot"), (none, "a teacup"),
  (330, "a teapot"),
]

// Plays a trial that has begun as far as its last reveal, and gives the standing at each reveal.
pub fn play_trial(tab: BrowserTab, plays: [Play], is_slow: Bool = false) -> List<Text> {
  var standings = List<Text>()
  for i, (tick, name) in plays {
    if i > 0 { tab.click("Next round") }
    play_round(tab, tick, is_slow: is_slow)
    answer(tab, name)
    standings.push(standing(tab).join(", "))
  }

  standings
}

// The bests at full speed and at half speed.
pub fn bests(tab: BrowserTab) -> List<Text> { tab.texts(css(".bests dd")) }
