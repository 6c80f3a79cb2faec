import test_tabs { wait }
import vectors { vec2 }
import ../pixels { press_in_town }
import ../playing { answer, begin_trial, client_on_show, enter_town, wait_for_tick }

with test_tabs

test "a trial keeps its speed, even if another tab changes it, but the chalk is still a choice" {
  tab = enter_town()
  tab.click("Half speed")
  _ = begin_trial(tab)
  tab.store(:local, "preferences", `{"is_slow":false,"has_sound":false}`)
  expect tab.is_checked("Half speed") and tab.is_disabled("Half speed")
  tab.click("Chalk outline")
  expect not tab.is_checked("Chalk outline")
  tab.click("Call the visitor")
  wait_for_tick(60, is_slow: true)
  tab.press("space")
  wait(1.2s)
  answer(tab, "a cone")
  expect tab.is_visible("6.67 s early")
}

test "pressing a yard doesn't end the trial" {
  tab = enter_town()
  tab.resize(400, 900)
  _ = begin_trial(tab)
  wait(1.5s)
  press_in_town(tab, vec2(6.15, 0.0))
  expect client_on_show(tab) == "Traveler 1"
}
