import test_tabs { css, wait }
import ../playing { choose, enter_town, freeze_at, tally }

with test_tabs

test "winding the pass shows other slices, and leaves the kept one alone" {
  tab = enter_town()
  choose(tab, "A pair of wheels")
  freeze_at(tab, 90)
  expect tab.texts(css(".reading span")) == ["1 piece and no holes", "not scored"]
  tab.click("wanted")
  expect tab.texts(css(".reading span")) == ["2 pieces and no holes", "100% alike"]
  tab.press_in("Moment in the pass", "space")
  tab.type("Moment in the pass", "0")
  expect tab.texts(css(".reading span")) == ["no pieces and no holes", "not scored"]
  expect tally(tab) == ["1 need 2", "0 need 0", "not scored"]
  tab.click("yours")
  expect tab.value("Moment in the pass") == "90"
}

test "the pass plays on to its end, and then plays again from the start" {
  tab = enter_town()
  freeze_at(tab, 540)
  tab.click("Play the pass")
  wait(2s)
  expect tab.value("Moment in the pass") == "600"
  tab.click("Play the pass")
  expect tab.value("Moment in the pass") == "0" and tab.is_visible("Pause")
}

test "the graph shows the likeness at each moment" {
  tab = enter_town()
  choose(tab, "A hexagonal table")
  freeze_at(tab, 60)
  wait(4s)
  graph = tab.attribute(css(".graph"), "d") else ""
  expect graph.contains("L120 76L")
    and graph.contains("L300 0L")
    and graph.ends_with("L600 100V100Z")
}

test "the timeline isn't there to give the answer away during a pass" {
  tab = enter_town()
  freeze_at(tab, 60)
  expect tab.count(css(".timeline")) == 1
  tab.click("Try again")
  expect tab.count(css(".timeline")) == 0
}
