// Travelers who have been met are remembered.
import test_tabs { BrowserTab, css, wait }
import ./playing { choose, enter_town, wait_for_tick }

with test_tabs

fn client_on_show(tab: BrowserTab) -> Text { tab.texts(css("figcaption")).join("") }

fn meet_new(tab: BrowserTab) -> Text {
  tab.click("Meet a new traveler")
  client_on_show(tab)
}

fn come_back(tab: BrowserTab) {
  tab.reload()
  tab.click("Enter the town")
  wait(200ms)
}

test "a traveler whose visitor was called isn't new, in this tab or another" {
  set_time_limit(2m)
  second = enter_town()
  second.hide()
  tab = enter_town()
  expect meet_new(tab) == "Traveler 1"
  tab.click("Call the visitor")
  wait_for_tick(each(180, 700))
  come_back(tab)
  expect tab.texts(css(".served")) == ["0 served"] and meet_new(tab) == "Traveler 2"
  tab.click("Kept slices")
  expect tab.has_text(css("dialog"), "Nothing yet.")
  second.show()
  expect meet_new(second) == "Traveler 2"
}

test "only reading a traveler's request isn't a meeting" {
  tab = enter_town()
  expect meet_new(tab) == "Traveler 1"
  choose(tab, "An oval rug")
  expect meet_new(tab) == "Traveler 1"
}
