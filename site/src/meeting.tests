// Travelers who have been met are remembered.
import random
import test_tabs { BrowserTab, css, role, wait }
import ./playing { choose, enter_town, freeze_at, grades_next_time, tally, wait_for_tick }
import ./rules/traveler

with test_tabs

fn client_on_show(tab: BrowserTab) -> Text { tab.texts(css("figcaption")).join("") }

fn meet_new(tab: BrowserTab) -> Text {
  tab.click("Meet a new traveler")
  client_on_show(tab)
}

fn come_back(tab: BrowserTab) {
  tab.reload()
  tab.click("Enter the town")
  wait(200ms)
}

// Each one's name and thing, as the menu has them.
fn waiting(tab: BrowserTab) -> List<Text> {
  if tab.is_disabled(css(".waiting")) { return [] }
  tab.click(css(".waiting"))
  wait(200ms)
  rows = tab.texts(role(:menuitemradio))
  tab.press("escape")
  rows
}

fn choose_waiting(tab: BrowserTab, number: Int) {
  tab.click(css(".waiting"))
  tab.click(css("[role=menu] strong", text: "Traveler {number}"))
}

test "a traveler whose visitor was called isn't new, in this tab or another" {
  set_time_limit(2m)
  second = enter_town()
  second.hide()
  tab = enter_town()
  expect meet_new(tab) == "Traveler 1"
  tab.click("Call the visitor")
  wait_for_tick(each(180, 700))
  come_back(tab)
  expect tab.is_visible("1 traveler is waiting")
  expect waiting(tab) == ["Traveler 1 A set of 4 cushions"]
  expect tab.texts(css(".served")) == ["0 served"] and meet_new(tab) == "Traveler 2"
  tab.click("Kept slices")
  expect tab.has_text(css("dialog"), "Nothing yet.")
  second.show()
  expect meet_new(second) == "Traveler 2" and waiting(second) == ["Traveler 1 A set of 4 cushions"]
}

test "only reading a traveler's request isn't a meeting" {
  tab = enter_town()
  expect meet_new(tab) == "Traveler 1"
  choose(tab, "An oval rug")
  expect meet_new(tab) == "Traveler 1" and tab.is_visible("No traveler is waiting")
}

test "a traveler who refused a slice can be found again, until they're served" {
  tab = enter_town()
  expect meet_new(tab) == "Traveler 1"
  freeze_at(tab, 60)
  expect tab.is_visible("Not accepted")
  tab.click("Skip for now")
  come_back(tab)
  choose_waiting(tab, 1)
  expect tab.texts(css("h2")) == ["A set of 4 cushions"]

  // A frame then lasts for two ticks.
  tab.set_frame_rate(30)
  freeze_at(tab, 260)
  expect tab.is_visible("On the instant") and tally(tab).last() == "100%"
  tab.click("Next request")
  expect tab.texts(css(".served")) == ["1 served"] and tab.is_visible("No traveler is waiting")
  expect grades_next_time().size == 2
}

// How a call of the visitor ends.
type Ending = reload | miss | early_press | good_press

// Plays the request that's on show, and goes on to whoever is offered next.
fn play(tab: BrowserTab, number: Int, ending: Ending) {
  match ending {
    :reload => {
      tab.click("Call the visitor")
      come_back(tab)
      tab.click("Meet a new traveler")
      return
    }
    :miss => {
      tab.click("Call the visitor")
      wait_for_tick(700)
    }
    :early_press => freeze_at(tab, 30)
    :good_press => freeze_at(tab, traveler.request_of(number).tick)
  }

  tab.click(if ending == :good_press { "Next request" } else { "Skip for now" })
}

test "whatever two tabs do, a traveler is new until called, and then waits until served" {
  set_time_limit(3m)
  var rng = random.new(each(0..4))
  tabs = [enter_town(), enter_town()]
  for tab in tabs {
    tab.set_frame_rate(10)
    tab.click("Meet a new traveler")
    tab.hide()
  }

  var called = Set<Int>(), served = Set<Int>(), on_show = [1, 1]
  for _ in 0..8 {
    side = rng.below(2)
    tab = tabs[side]
    tab.show()
    wait(200ms)
    unserved = called.keys().filter(number => not served.has(number)).sorted()
    expect waiting(tab).filter_map(row => row.words().list()[1].to_int()) == unserved
    expect tab.texts(css(".served")) == ["{served.size} served"]
    if not unserved.is_empty() and rng.below(3) == 0 {
      on_show[side] = unserved[rng.below(unserved.size)]
      choose_waiting(tab, on_show[side])
      expect client_on_show(tab) == "Traveler {on_show[side]}"
    }

    var next = on_show[side] + 1
    match rng.below(6) {
      0 => tab.click("Meet a new traveler")
      1 => {
        choose(tab, "An oval rug")
        tab.click("Meet a new traveler")
        next = 1
      }
      else => {
        ending = Ending.all[rng.below(Ending.all.size)]
        play(tab, on_show[side], ending)
        called.add(on_show[side])
        if ending == :good_press { served.add(on_show[side]) }
        if ending == :reload { next = 1 }
      }
    }

    while called.has(next) { next += 1 }
    expect client_on_show(tab) == "Traveler {next}"
    on_show[side] = next
    tab.hide()
  }
}
