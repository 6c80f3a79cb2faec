import test_tabs { css }
import ../playing { enter_town, freeze_at }

with test_tabs

// A simulated browser has no colors, so this is what's left in any theme.
test "any number of stars can be told by shape alone, wherever it's shown" {
  (tick, shapes, label) = each(
    (300, "☆☆☆", "0 stars"),
    (350, "★☆☆", "1 star"),
    (392, "★★☆", "2 stars"),
    (400, "★★★", "3 stars"),
  )
  tab = enter_town()
  tab.set_frame_rate(30)
  freeze_at(tab, tick)
  expect tab.texts(css(".result .stars")) == [shapes]
    and tab.name_of(css(".result .stars")) == label
  tab.click(if tab.is_visible("Next request") { "Next request" } else { "Skip for now" })
  expect tab.texts(css(".errands .stars")).join("") == shapes + "☆☆☆".repeat(11)
  tab.click("Kept slices")
  expect tab.texts(css("dialog .stars")) == [shapes] and tab.name_of(css("dialog .stars")) == label
}
