import test_tabs { css, wait }
import ../playing { begin_trial, enter_town, fifteen, play_trial }

with test_tabs

test "the summary has each round's request, slice, solid, answer and points" {
  set_time_limit(4m)
  tab = enter_town()
  tab.resize(390, 800)
  _ = begin_trial(tab)
  expect play_trial(tab, fifteen) == [
    "Round 1 of 5, 5 points", "Round 2 of 5, 7 points", "Round 3 of 5, 10 points",
    "Round 4 of 5, 12 points", "Round 5 of 5, 15 points",
  ]
  expect tab.is_focused("See the summary")
  for _ in 0..2 { tab.press("enter") }
  expect tab.texts(css("h2")) == ["15 of 25"] and tab.is_visible("A new best at full speed!")
  expect tab.texts(css(".rounds td")).chunks(5).map(row => row.join(" | ")) == [
    "A set of 4 cushions | ★★★ 100% | a trefoil knot | a trefoil knot | 5",
    "A saddle blanket | ★★☆ 94% | a cube | a cone | 2",
    "A set of 4 cushions | ★☆☆ 86% | a trefoil knot | a trefoil knot | 3",
    "A saddle blanket | It got away | a teacup | a teacup | 2",
    "A lock and its key | ★★★ 100% | a teacup | a teapot | 3",
  ]
  expect tab.count(css(".rounds svg")) == 9 and not tab.overflows_horizontally(css(".rounds"))
  expect not tab.is_visible("Back to the town")
  wait(1.4s)
  tab.press_in("Back to the town", "space")
  wait(200ms)
  expect tab.texts(css("h2")) == ["An oval rug"]
}
