import test_tabs { css }
import ../playing { choose, enter_town, freeze_at, score, served, tally }
import ../rules/errand { Errand }
import ../rules/traveler

with test_tabs

test "a traveler is served, and then another comes" {
  tab = enter_town()
  tab.click("Meet a new traveler")
  expect tab.texts(css("h2")) == ["A set of 4 cushions"] and tab.is_visible("Traveler 1")
  freeze_at(tab, traveler.request_of(1).tick)
  expect tally(tab)[..2] == ["4 need 4", "0 need 0"] and tab.is_visible("It was a trefoil knot.")
  tab.click("Next request")
  expect tab.is_visible("Traveler 2") and served(tab) == "1 served"
  expect score(tab) == ["0 of 12 delivered", "0 of 36 stars"]
  choose(tab, "An oval rug")
  tab.click("Meet a new traveler")
  expect tab.is_visible("Traveler 2")
}

test "the whole town can be furnished, and the travelers come next" {
  set_time_limit(3m)
  tab = enter_town()
  for errand in Errand.all {
    expect tab.texts(css("h2")) == [errand.thing] and tab.count(css(".finished")) == 0

    // Frames come at every third tick, so this rounds to the nearest.
    freeze_at(tab, (errand.request().tick + 1) / 3 * 3)
    tab.click("Next request")
  }

  expect score(tab) == ["12 of 12 delivered", "36 of 36 stars"]
  expect tab.count(css(".finished")) == 1 and tab.is_visible("Traveler 1")
}
