// Travelers who have been met are remembered.
import random
import test_tabs { BrowserTab, css, wait }
import ./playing { choose, enter_town, freeze_at, wait_for_tick }
import ./rules/traveler

with test_tabs

fn client_on_show(tab: BrowserTab) -> Text { tab.texts(css("figcaption")).join("") }

fn meet_new(tab: BrowserTab) -> Text {
  tab.click("Meet a new traveler")
  client_on_show(tab)
}

fn come_back(tab: BrowserTab) {
  tab.reload()
  tab.click("Enter the town")
  wait(200ms)
}

test "a traveler whose visitor was called isn't new, in this tab or another" {
  set_time_limit(2m)
  second = enter_town()
  second.hide()
  tab = enter_town()
  expect meet_new(tab) == "Traveler 1"
  tab.click("Call the visitor")
  wait_for_tick(each(180, 700))
  come_back(tab)
  expect tab.texts(css(".served")) == ["0 served"] and meet_new(tab) == "Traveler 2"
  tab.click("Kept slices")
  expect tab.has_text(css("dialog"), "Nothing yet.")
  second.show()
  expect meet_new(second) == "Traveler 2"
}

test "only reading a traveler's request isn't a meeting" {
  tab = enter_town()
  expect meet_new(tab) == "Traveler 1"
  choose(tab, "An oval rug")
  expect meet_new(tab) == "Traveler 1"
}

// How a call of the visitor ends.
type Ending = reload | miss | early_press | good_press

// Plays the request that's on show, and goes on to whoever is offered next.
fn play(tab: BrowserTab, number: Int, ending: Ending) {
  match ending {
    :reload => {
      tab.click("Call the visitor")
      come_back(tab)
      tab.click("Meet a new traveler")
      return
    }
    :miss => {
      tab.click("Call the visitor")
      wait_for_tick(700)
    }
    :early_press => freeze_at(tab, 30)
    :good_press => freeze_at(tab, traveler.request_of(number).tick)
  }

  tab.click(if ending == :good_press { "Next request" } else { "Skip for now" })
}

test "whatever two tabs do, the next traveler is the first whose visitor nobody has called" {
  set_time_limit(3m)
  var rng = random.new(each(0..4))
  tabs = [enter_town(), enter_town()]
  for tab in tabs {
    tab.set_frame_rate(10)
    tab.click("Meet a new traveler")
    tab.hide()
  }

  var called = Set<Int>(), on_show = [1, 1]
  for _ in 0..8 {
    side = rng.below(2)
    tab = tabs[side]
    tab.show()
    wait(200ms)
    var next = on_show[side] + 1
    match rng.below(6) {
      0 => tab.click("Meet a new traveler")
      1 => {
        choose(tab, "An oval rug")
        tab.click("Meet a new traveler")
        next = 1
      }
      else => {
        ending = Ending.all[rng.below(Ending.all.size)]
        play(tab, on_show[side], ending)
        called.add(on_show[side])
        if ending == :reload { next = 1 }
      }
    }

    while called.has(next) { next += 1 }
    expect client_on_show(tab) == "Traveler {next}"
    on_show[side] = next
    tab.hide()
  }
}
