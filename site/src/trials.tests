// Finished trials, and the bests that come of them.
import test_tabs { BrowserTab, becomes_true, css, role, wait }
import ./paint/lighthouse { lamp_place }
import ./pixels { color_in_town }
import ./playing {
  Play, answer, begin_trial, bests, client_on_show, come_back, come_back_at_once, enter_town,
  fifteen, grades_next_time, picture, play_round, play_trial, score, served, tally, wait_for_tick,
}
import ./rules/candidate { suitable }
import ./rules/fog { Fog }
import ./rules/scorecard { Turn, card_text, fifteen_turns, missed_turns }

with test_tabs

fn save(tab: BrowserTab, key: Str, text: Str) { tab.store_file("trials/{key}", text.bytes) }

fn counted_bests(tab: BrowserTab) -> List<Text> {
  wait(200ms)
  expect becomes_true(10s, () => not tab.screen().contains("still counting"))
  bests(tab)
}

// Which lamps shine in the picture, from the foot up. The window makes it 400 pixels each way.
fn lamps(tab: BrowserTab) -> List<Bool> {
  tab.resize(400, 900)
  wait(1.5s)
  List.filled_by(5, story => {
    color = color_in_town(tab, lamp_place(story))
    color.r > 240 and color.g > 200 and color.b < 100
  })
}

const three_lamps: List<Bool> = [true, true, true, false, false]

// The total, and whether it's a new best.
fn summary(tab: BrowserTab) -> List<Text> {
  tab.click("See the summary")
  wait(1.4s)
  tab.texts(css(".panel hgroup > *"))
}

test "a trial's best, slices and travelers are all there after a reload, and in another tab" {
  set_time_limit(4m)
  second = enter_town()
  second.hide()
  tab = enter_town()
  expect counted_bests(tab) == ["none yet", "none yet"] and not lamps(tab).has(true)
  _ = begin_trial(tab)
  _ = play_trial(tab, fifteen)

  // It was saved at the fifth answer, and so doesn't wait for the summary.
  come_back(tab)
  expect counted_bests(tab) == ["15 of 25", "none yet"]
  expect lamps(tab) == three_lamps
  expect picture(tab) == "The town from above, with 3 of the lighthouse's 5 lamps lit"
  expect grades_next_time() == ["★★★ 100%", "★☆☆ 86%", "★★☆ 94%", "★★★ 100%"]
  expect served(tab) == "4 served" and tab.is_visible("1 traveler is waiting")
  tab.click("Meet a new traveler")
  expect client_on_show(tab) == "Traveler 6"

  // The one who got away has no fog and no question now.
  tab.click(css(".waiting"))
  tab.click(css("[role=menu] strong", text: "Traveler 4"))
  tab.set_frame_rate(10)
  tab.click("Call the visitor")
  wait_for_tick(360)
  expect tally(tab) == ["1 need 1", "0 need 0"]
  tab.press("space")
  wait(1.4s)
  expect tab.is_visible("It was a teacup.") and tab.is_visible("Try again")
  second.show()
  expect counted_bests(second) == ["15 of 25", "none yet"]
}

test "half speed has the same fog, and a best of its own" {
  set_time_limit(4m)
  tab = enter_town()
  tab.click("Half speed")
  _ = begin_trial(tab)
  _ = play_trial(tab, fifteen, is_slow: true)
  expect tab.is_visible(role(:img, "Fog hid steps {Fog(suitable(5), 5).fall} to 330"))
  expect summary(tab) == ["15 of 25", "A new best at half speed!"]
  come_back(tab)
  expect counted_bests(tab) == ["none yet", "15 of 25"] and lamps(tab) == three_lamps
}

test "a perfect trial beats the same tab's first, and lights every lamp" {
  set_time_limit(5m)
  tab = enter_town()
  _ = begin_trial(tab)
  _ = play_trial(tab, fifteen)
  expect summary(tab) == ["15 of 25", "A new best at full speed!"]
  tab.click("Back to the town")
  expect begin_trial(tab) == "Traveler 6"
  _ = play_trial(tab, [
    (350, "two links of a chain"), (260, "a trefoil knot"), (190, "two links of a chain"),
    (240, "a finger"), (390, "a teapot"),
  ])
  expect summary(tab) == ["25 of 25", "A new best at full speed!"]
  come_back(tab)
  expect counted_bests(tab) == ["25 of 25", "none yet"]
  expect served(tab) == "9 served" and tab.is_visible("1 traveler is waiting")
  expect picture(tab) == "The town from above, with 5 of the lighthouse's 5 lamps lit"
}

test "a worse trial leaves the best alone" {
  set_time_limit(4m)
  tab = enter_town()
  save(tab, "first", card_text(fifteen_turns, 15))
  come_back(tab)
  expect begin_trial(tab) == "Traveler 6"
  _ = play_trial(tab, List<Play>.filled(5, (none, "a cone")))
  expect summary(tab) == ["0 of 25", "Not a new best at full speed."]
  come_back(tab)
  expect counted_bests(tab) == ["15 of 25", "none yet"]
    and tab.is_visible("10 travelers are waiting")
}

test "a tie with another tab's trial isn't a new best, and an unfinished trial has no score" {
  set_time_limit(4m)
  tab = enter_town()
  _ = begin_trial(tab)
  _ = play_trial(tab, [(60, "a trefoil knot"), (60, "a cone"), (60, "a cone"), (60, "a cone")])
  tab.click("Next round")
  play_round(tab, 60)
  second = enter_town()
  expect counted_bests(second) == ["none yet", "none yet"]
  second.close()

  // Traveler 33 brings a cone.
  save(tab, "other", card_text(missed_turns(31), 0))
  wait(200ms)
  answer(tab, "a cone")
  expect summary(tab) == ["2 of 25", "Not a new best at full speed."]
}

test "false totals and verdicts change no best, and a damaged trial costs nothing else" {
  set_time_limit(2m)
  tab = enter_town()
  second = each(
    card_text(missed_turns(6), 25),
    card_text(missed_turns(6), 25).first_bytes(40),
    card_text(List.filled(5, fifteen_turns[0]), 25),
    card_text(fifteen_turns + [Turn { traveler: 6, tick: 350, answer: :links }], 25),
    "rubbish",
  )
  save(tab, "first", card_text(fifteen_turns, 25))
  save(tab, "second", second)
  tab.store_file("slices/1", `{"client":{"traveler":3},"tick":282,"verdict":{"scored":100}}`.bytes)
  come_back(tab)
  expect counted_bests(tab) == ["15 of 25", "none yet"]
  expect grades_next_time() == ["★☆☆ 86%"] and tab.stored_file("trials/second")?.text() == second
}

test "among many trials the best is worked out first, and says that it's still counting" {
  set_time_limit(2m)
  tab = enter_town()
  save(tab, "best", card_text(fifteen_turns, 15))
  for i in 1..=8 {
    turns = missed_turns(1 + 5 * i).map(turn => Turn { ..turn, tick: 60 })
    save(tab, "{i}", card_text(turns, 0))
  }

  come_back_at_once(tab)
  var seen = Set<Text>()
  for _ in 0..30 {
    seen.add(bests(tab)[0])
    wait(5ms)
  }

  expect seen.keys() == ["still counting", "15, still counting"]
}
