import test_tabs { BrowserTab, css, role, wait }
import ../playing {
  choose, client_on_show, drawn_area, enter_town, freeze_at, tally, wait_for_tick,
}

with test_tabs

test "the cube's middle is the very table that was asked for" {
  tab = enter_town()
  choose(tab, "A hexagonal table")
  expect tab.texts(css(".wanted")) == ["1 piece and no holes"]
  freeze_at(tab, 300)
  expect tally(tab) == ["1 need 1", "0 need 0", "100%"]
  expect tab.is_visible("Accepted") and tab.is_visible(role(:img, "3 stars"))
  expect tab.is_visible("On the instant") and tab.is_focused("Next request")
}

test "a small triangle is scored by how much of the hexagon it covers" {
  tab = enter_town()
  choose(tab, "A hexagonal table")

  // The cube falls 3 units in 600 ticks, so its corner is then 0.6 deep. That cuts an area of
  // about 0.935, since it's a little tilted, against the hexagon's 3.897.
  freeze_at(tab, 120)
  expect tally(tab) == ["1 need 1", "0 need 0", "24%"]
  expect tab.is_visible("Not accepted") and tab.is_visible(role(:img, "0 stars"))
  expect drawn_area(tab, ".result .slice").is_near(0.935, 0.02)
  expect drawn_area(tab, ".result .chalk").is_near(3.897, 0.005)
  expect tab.is_visible("3.00 s early") and tab.is_focused("Try again")
}

test "wheels that are still joined aren't scored, and can be tried again" {
  tab = enter_town()
  choose(tab, "A pair of wheels")
  freeze_at(tab, 90)
  expect tally(tab) == ["1 need 2", "0 need 0", "not scored"]
  expect tab.is_visible("“I asked for 2 pieces, and this has 1 piece.”")
  freeze_at(tab, 285)
  expect tally(tab)[..2] == ["2 need 2", "0 need 0"] and tab.is_visible("Accepted")
}

test "the citizen's reply goes by the stars" {
  (tick, likeness, reply) = each(
    (300, "72%", "The pieces and holes are right, but it isn't the shape I drew."),
    (350, "80%", "A little odd, but it will do. Thank you."),
    (392, "94%", "Handsome work! The neighbors will be envious."),
    (400, "100%", "The very thing! Wherever do they come from?"),
  )
  tab = enter_town()
  tab.set_frame_rate(30)
  freeze_at(tab, tick)
  expect tally(tab).last() == likeness
  expect tab.texts(css("blockquote")) == ["“{reply}”"] and client_on_show(tab) == "Widow Isosceles"
}

test "when the visitor gets away, nothing is kept, and the needle starts at what was wanted" {
  tab = enter_town()
  choose(tab, "A hexagonal table")
  tab.click("Call the visitor")
  wait_for_tick(600)
  wait(1.5s)
  expect tab.texts(css(".note hgroup > *")) == ["It got away", "Nothing was kept."]
  expect tab.texts(css("blockquote"))
    == ["“It was right there, for a moment. Shall we call it back?”"]
  expect client_on_show(tab) == "Doctor Hex" and tab.value("Moment in the pass") == "300"
  expect tab.texts(css(".reading span")) == ["1 piece and no holes", "100% alike"]
  expect tab.texts(css(".marker")) == ["wanted"]
}

test "the tally follows the teacup as it opens into a pen, and sheds its handle" {
  tab = enter_town()
  choose(tab, "A sheep pen")
  tab.click("Call the visitor")
  wait_for_tick(60)
  expect tally(tab) == ["1 need 1", "0 need 1"] and tab.count(css(".matched")) == 1
  wait_for_tick(240, from: 60)
  expect tally(tab) == ["1 need 1", "1 need 1"] and tab.count(css(".matched")) == 2
  wait_for_tick(450, from: 240)
  expect tally(tab) == ["2 need 1", "0 need 1"] and tab.count(css(".matched")) == 0
}

// The buttons and the hint are within the window, and neither covers the other.
fn expect_whole_foot(tab: BrowserTab, height: Int) {
  buttons = tab.bounding_boxes(css(".actions button"))
  hint = tab.bounding_box(css(".hint"))
  expect buttons.size == 2 and not tab.texts(css(".hint"))[0].is_blank()
  for box in buttons + [hint] { expect box.y >= 0.0 and box.y + box.height <= F64(height) }
  expect not buttons.any(button => button.overlaps(hint))
}

test "a phone shows both buttons and a whole hint" {
  set_time_limit(2m)
  tab = enter_town()
  tab.resize(390, 800)
  tab.set_frame_rate(10)
  choose(tab, "A sheep pen")
  freeze_at(tab, 282)
  expect_whole_foot(tab, 800)
}

test "so does a window of any size, whatever the result" {
  set_time_limit(2m)
  tab = enter_town()
  tab.resize(340, 600)
  tab.set_frame_rate(10)
  choose(tab, "A sheep pen")

  // These are miscounted, accepted and missed.
  freeze_at(tab, each(60, 282, 606))
  for (width, height) in [
    (340, 600), (360, 740), (390, 800), (430, 930), (768, 1024), (800, 390), (1024, 560),
    (1280, 800),
  ] {
    tab.resize(width, height)
    expect_whole_foot(tab, height)
  }
}
