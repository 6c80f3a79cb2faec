import test_tabs { css, wait }
import ./playing {
  begin_trial, choose, client_on_show, come_back, enter_town, save_meeting, wait_for_traveler,
}

with test_tabs

test "those who are passed over stay new, and so does one whose visitor isn't called" {
  set_time_limit(2m)
  tab = enter_town()
  for number in 1..=20 { save_meeting(tab, number) }
  come_back(tab)
  expect begin_trial(tab) == "Traveler 23"
  tab.click("Leave the trial")
  choose(tab, "An oval rug")
  tab.click("Meet a new traveler")
  expect client_on_show(tab) == "Traveler 21" and tab.is_visible("20 travelers are waiting")
}

test "a traveler whom another tab meets gives way to the next" {
  tab = enter_town()
  expect begin_trial(tab) == "Traveler 1" and tab.texts(css("h2")) == ["A set of 4 cushions"]
  second = enter_town()
  second.click("Meet a new traveler")
  second.click("Call the visitor")
  wait(200ms)
  expect wait_for_traveler(tab) == "Traveler 2" and tab.texts(css("h2")) == ["A saddle blanket"]
  expect tab.is_visible("Round 1 of 5") and tab.is_focused("Call the visitor")
}

test "a trial can be left while its traveler is being found, and nobody comes afterward" {
  tab = enter_town()
  tab.click("The trial by fog")
  expect tab.is_visible("Finding a traveler…")
  tab.click("Leave the trial")
  wait(1s)
  expect tab.texts(css("h2")) == ["An oval rug"] and begin_trial(tab) == "Traveler 1"
}
