import test_tabs { wait }
import ../playing { choose, enter_town }

test "at half speed the cube's middle comes after ten seconds, and the choice is remembered"
    with test_tabs {
  tab = enter_town()
  tab.click("Half speed")
  tab.reload()
  tab.click("Enter the town")
  expect tab.is_checked("Half speed")
  choose(tab, "A hexagonal table")
  tab.click("Call the visitor")
  wait(11.51s)
  tab.press("space")
  expect tab.is_visible("On the instant")
}
