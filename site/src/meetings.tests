// Travelers who have been met are remembered.
import random
import test_tabs { BrowserTab, becomes_true, css, role, wait }
import ./playing {
  begin_trial, choose, client_on_show, come_back, come_back_at_once, enter_town, freeze_at,
  grades_next_time, save_meeting, saved_text, served, tally, wait_for_tick,
}
import ./rules/traveler

with test_tabs

fn meet_new(tab: BrowserTab) -> Text {
  tab.click("Meet a new traveler")
  client_on_show(tab)
}

// Each one's name and thing, as the menu has them.
fn waiting(tab: BrowserTab) -> List<Text> {
  if tab.is_disabled(css(".waiting")) { return [] }
  tab.click(css(".waiting"))
  wait(200ms)
  rows = tab.texts(role(:menuitemradio))
  tab.press("escape")
  rows
}

fn choose_waiting(tab: BrowserTab, number: Int) {
  tab.click(css(".waiting"))
  tab.click(css("[role=menu] strong", text: "Traveler {number}"))
}

test "a traveler whose visitor was called isn't new, in this tab or another" {
  set_time_limit(2m)
  second = enter_town()
  second.hide()
  tab = enter_town()
  expect meet_new(tab) == "Traveler 1"
  tab.click("Call the visitor")
  wait_for_tick(each(180, 700))
  come_back(tab)
  expect tab.is_visible("1 traveler is waiting")
  expect waiting(tab) == ["Traveler 1 A set of 4 cushions"]
  expect served(tab) == "0 served" and meet_new(tab) == "Traveler 2"
  tab.click("Kept slices")
  expect tab.has_text(css("dialog"), "Nothing yet.")
  second.show()
  expect meet_new(second) == "Traveler 2" and waiting(second) == ["Traveler 1 A set of 4 cushions"]
}

test "only reading a traveler's request isn't a meeting" {
  tab = enter_town()
  expect meet_new(tab) == "Traveler 1"
  choose(tab, "An oval rug")
  expect meet_new(tab) == "Traveler 1" and tab.is_visible("No traveler is waiting")
}

test "a traveler who refused a slice can be found again, until they're served" {
  tab = enter_town()
  expect meet_new(tab) == "Traveler 1"
  freeze_at(tab, 60)
  expect tab.is_visible("Not accepted")
  tab.click("Skip for now")
  come_back(tab)
  choose_waiting(tab, 1)
  expect tab.texts(css("h2")) == ["A set of 4 cushions"]

  // A frame then lasts for two ticks.
  tab.set_frame_rate(30)
  freeze_at(tab, 260)
  expect tab.is_visible("On the instant") and tally(tab).last() == "100%"
  tab.click("Next request")
  expect served(tab) == "1 served" and tab.is_visible("No traveler is waiting")
  expect grades_next_time().size == 2
}

test "a meeting that couldn't be saved holds in its tab, and is saved with the next one" {
  tab = enter_town()
  tab.set_storage_full(true)
  expect meet_new(tab) == "Traveler 1"
  freeze_at(tab, 60)
  tab.click("Skip for now")
  expect tab.is_visible("1 traveler is waiting")
  tab.set_storage_full(false)
  tab.click("Call the visitor")
  come_back(tab)
  expect tab.is_visible("2 travelers are waiting") and meet_new(tab) == "Traveler 3"
}

test "a traveler whose meeting can't be read isn't new, or taken for a trial" {
  tab = enter_town()
  tab.store_file("meetings/1", `{"trave`.bytes)
  come_back(tab)
  expect meet_new(tab) == "Traveler 2" and begin_trial(tab) == "Traveler 2"
  expect tab.stored_file("meetings/1")?.text() == `{"trave`
}

test "a traveler whose slice is unjudged is still being counted, and isn't waiting" {
  tab = enter_town()
  tab.store(:local, "ledger", saved_text([
    `{"client":{"traveler":1},"tick":60,"verdict":{"scored":100}}`,
    `{"client":{"traveler":2},"tick":410,"verdict":"miscounted"}`,
  ]))
  come_back_at_once(tab)
  var seen = Set<Text>()
  for _ in 0..20 {
    seen.add(tab.texts(css(".served, .waiting")).join(" / "))
    wait(5ms)
  }

  expect seen.keys() == [
    "0 served, still counting / No traveler is waiting so far",
    "1 served, still counting / No traveler is waiting so far",
    "1 served / 1 traveler is waiting",
  ]
  expect waiting(tab) == ["Traveler 1 A set of 4 cushions"] and meet_new(tab) == "Traveler 3"
}

test "a hundred who wait take no more room than one, and each can be chosen" {
  set_time_limit(2m)
  tab = enter_town()
  tab.set_frame_rate(2)
  tab.resize(390, 800)
  height = tab.bounding_box(css(".waiting")).height
  for number in reverse 1..=100 { save_meeting(tab, number) }
  come_back(tab)
  expect tab.is_visible("100 travelers are waiting")
  expect tab.bounding_box(css(".waiting")).height == height

  // They can be chosen before it's known what they want.
  choose_waiting(tab, 100)
  expect client_on_show(tab) == "Traveler 100"
  last_thing = tab.texts(css("h2")).join("")
  tab.click(css(".waiting"))
  menu = tab.bounding_box(role(:menu))
  expect menu.y >= 0.0 and menu.y + menu.height <= 800.0 and menu.x + menu.width <= 390.0
  expect tab.texts(css("[role=menu] strong")) == List.filled_by(100, i => "Traveler {i + 1}")
  expect becomes_true(1m, () => not tab.has_text(role(:menu), "…"))
  rows = tab.texts(role(:menuitemradio))
  expect rows[..2] == ["Traveler 1 A set of 4 cushions", "Traveler 2 A saddle blanket"]
  expect rows.last() == "Traveler 100 {last_thing}"
}

// How a call of the visitor ends.
type Ending = reload | miss | early_press | good_press

// Plays the request that's on show, and goes on to whoever is offered next.
fn play(tab: BrowserTab, number: Int, ending: Ending) {
  match ending {
    :reload => {
      tab.click("Call the visitor")
      come_back(tab)
      tab.click("Meet a new traveler")
      return
    }
    :miss => {
      tab.click("Call the visitor")
      wait_for_tick(700)
    }
    :early_press => freeze_at(tab, 30)
    :good_press => freeze_at(tab, traveler.request_of(number).tick)
  }

  tab.click(if ending == :good_press { "Next request" } else { "Skip for now" })
}

test "whatever two tabs do, a traveler is new until called, and then waits until served" {
  set_time_limit(3m)
  var rng = random.new(each(0..4))
  tabs = [enter_town(), enter_town()]
  for tab in tabs {
    tab.set_frame_rate(10)
    tab.click("Meet a new traveler")
    tab.hide()
  }

  var met = Set<Int>(), satisfied = Set<Int>(), on_show = [1, 1]
  for _ in 0..8 {
    side = rng.below(2)
    tab = tabs[side]
    tab.show()
    wait(200ms)
    unserved = met.keys().filter(number => not satisfied.has(number)).sorted()
    expect waiting(tab).filter_map(row => row.words().list()[1].to_int()) == unserved
    expect served(tab) == "{satisfied.size} served"
    if not unserved.is_empty() and rng.below(3) == 0 {
      on_show[side] = unserved[rng.below(unserved.size)]
      choose_waiting(tab, on_show[side])
      expect client_on_show(tab) == "Traveler {on_show[side]}"
    }

    var next = on_show[side] + 1
    match rng.below(6) {
      0 => tab.click("Meet a new traveler")
      1 => {
        choose(tab, "An oval rug")
        tab.click("Meet a new traveler")
        next = 1
      }
      else => {
        ending = Ending.all[rng.below(Ending.all.size)]
        play(tab, on_show[side], ending)
        met.add(on_show[side])
        if ending == :good_press { satisfied.add(on_show[side]) }
        if ending == :reload { next = 1 }
      }
    }

    while met.has(next) { next += 1 }
    expect client_on_show(tab) == "Traveler {next}"
    on_show[side] = next
    tab.hide()
  }
}
