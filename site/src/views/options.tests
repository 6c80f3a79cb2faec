import test_tabs { wait }
import ../playing { choose, enter_town }

test "at half speed the cube's middle comes after ten seconds, and the choice is remembered"
    with test_tabs {
  tab = enter_town()
  tab.click("Half speed")
  tab.reload()
  tab.click("Enter the town")
  expect tab.is_checked("Half speed")
  choose(tab, "A hexagonal table")
  tab.click("Call the visitor")
  wait(11.51s)
  tab.press("space")
  expect tab.is_visible("On the instant")
}

test "at half speed, a press that's a second late says so, even if another tab changes the speed"
    with test_tabs {
  tab = enter_town()
  tab.click("Half speed")
  choose(tab, "A hexagonal table")
  tab.click("Call the visitor")
  wait(5s)
  tab.store(:local, "preferences", `{"is_slow":false,"has_sound":false}`)
  wait(7.51s)
  tab.press("space")
  expect tab.is_visible("1.00 s late")
}
