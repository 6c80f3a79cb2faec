import test_tabs { css, open_blank_tab }
import ../playing { choose, come_back_at_once, enter_town, wait_for_tick }

test "at half speed the cube's middle comes after ten seconds, and the choice is remembered"
    with test_tabs {
  tab = enter_town()
  tab.click("Half speed")
  come_back_at_once(tab)
  expect tab.is_checked("Half speed")
  choose(tab, "A hexagonal table")
  tab.click("Call the visitor")
  wait_for_tick(300, is_slow: true)
  tab.press("space")
  expect tab.is_visible("On the instant")
}

test "at half speed, a press that's a second late says so, even if another tab changes the speed"
    with test_tabs {
  tab = enter_town()
  tab.click("Half speed")
  choose(tab, "A hexagonal table")
  tab.click("Call the visitor")
  wait_for_tick(105, is_slow: true)
  tab.store(:local, "preferences", `{"is_slow":false,"has_sound":false}`)
  wait_for_tick(330, from: 105, is_slow: true)
  tab.press("space")
  expect tab.is_visible("1.00 s late")
}

test "preferences that can't be read give the usual ones, and no warning" with test_tabs {
  tab = open_blank_tab()
  tab.store(:local, "preferences", "torn")
  tab.visit("/")
  tab.click("Enter the town")
  expect not tab.is_checked("Half speed") and tab.is_checked("Chalk outline")
  expect tab.attribute("Sound", "aria-pressed") == "true" and tab.count(css("[role=alert]")) == 0
}
