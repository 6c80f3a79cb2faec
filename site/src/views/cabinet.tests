import json
import test_tabs { css, open_tab, wait }
import ../playing { choose, drawn_area, enter_town, freeze_at, grades, saved_text }

with test_tabs

test "every press is in the cabinet, newest first, just as it was frozen" {
  tab = enter_town()
  tab.click("Kept slices")
  expect tab.has_text(css("dialog"), "Nothing yet.")
  tab.click("Close")
  choose(tab, "A hexagonal table")
  freeze_at(tab, 300)
  hexagon = tab.attribute(css(".result .chalk"), "d")
  tab.click("Next request")
  freeze_at(tab, 90)
  tab.reload()
  tab.click("Kept slices")
  expect tab.texts(css("dialog li strong")) == ["From a ring", "From a cube"]
  expect grades(tab) == ["not scored", "★★★ 100%"]
  expect hexagon is not none and tab.attribute(css("dialog li:last-child path"), "d") == hexagon
}

test "a refused slice is kept as it was, and not as it was wanted" {
  tab = enter_town()
  choose(tab, "A hexagonal table")
  freeze_at(tab, 120)
  tab.click("Kept slices")

  // It's a triangle whose area is about 0.935, where the hexagon's is 3.897.
  expect drawn_area(tab, "dialog li path").is_near(0.935, 0.02)
}

test "a traveler's slice is kept as it was too" {
  tab = enter_town()
  for _ in 0..2 { tab.click("Meet a new traveler") }
  freeze_at(tab, 120)
  frozen = drawn_area(tab, ".result .slice")
  expect not frozen.is_near(drawn_area(tab, ".result .chalk"), 0.1)
  tab.reload()
  tab.click("Kept slices")
  expect tab.texts(css("dialog li strong")) == ["From a cube"]
  expect drawn_area(tab, "dialog li path").is_near(frozen, 0.005)
}

test "older slices come a shelf at a time" {
  entries = List.filled_by(
    14,
    i => json.fill(`{"client":{"traveler":?},"tick":300,"verdict":"miscounted"}`, i + 1),
  )
  tab = open_tab("/")
  tab.store(:local, "ledger", saved_text(entries))
  tab.click("Kept slices")
  expect tab.count(css("dialog li")) == 12 and tab.is_visible("for Traveler 14")
  tab.click("Show older slices")
  expect tab.count(css("dialog li")) == 14 and tab.is_visible("for Traveler 1")
  expect not tab.is_visible("Show older slices")
}

test "the cabinet can't be opened over a pass" {
  tab = enter_town()
  tab.click("Call the visitor")
  expect tab.is_disabled("Kept slices")
}
