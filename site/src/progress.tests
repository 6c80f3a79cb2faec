import random
import test_tabs { BrowserTab, css, open_blank_tab, open_tab, wait }
import ./playing {
  choose, client_on_show, come_back, come_back_at_once, enter_town, freeze_at, grades,
  grades_next_time, save_meeting, saved_text, score, served,
}

with test_tabs

const perfect_table = `{"client":{"citizen":"table"},"tick":300,"verdict":{"scored":100}}`
const early_table = `{"client":{"citizen":"table"},"tick":120,"verdict":{"scored":24}}`
const damaged = `{"client":{"citizen":"rug"},"tick":9000,"verdict":"miscounted"}`

fn town_with(entries: [Text]) -> BrowserTab {
  tab = enter_town()
  tab.store(:local, "ledger", saved_text(entries))
  come_back_at_once(tab)
  tab
}

test "the best stars are kept, through a worse try and a reload" {
  tab = enter_town()
  expect score(tab) == ["0 of 12 delivered", "0 of 36 stars"]
  choose(tab, "A hexagonal table")
  freeze_at(tab, 300)
  freeze_at(tab, 60)
  come_back_at_once(tab)
  expect score(tab) == ["1 of 12 delivered", "3 of 36 stars"]
  expect tab.is_visible("A hexagonal table, 3 stars") and tab.is_visible("An oval rug, 0 stars")
}

test "two tabs add to the same town" {
  first = enter_town()
  second = enter_town()
  choose(first, "A hexagonal table")
  choose(second, "A pair of wheels")
  freeze_at(first, 300)
  freeze_at(second, 285)
  first.click("Next request")
  expect score(first) == ["2 of 12 delivered", "6 of 36 stars"]
  expect first.texts(css("h2")) == ["A sheep pen"]
}

test "a saved ledger that can't be read gives an empty town" {
  tab = open_tab("/")
  tab.store(
    :local,
    "ledger",
    `{"keepsakes":[{"client":{"citizen":"rug"},"verdict":"miscounted","tick":9000}]}`,
  )
  come_back_at_once(tab)
  expect score(tab) == ["0 of 12 delivered", "0 of 36 stars"]
}

test "the game goes on if the browser won't save" {
  tab = enter_town()
  tab.set_storage_full(true)
  choose(tab, "A hexagonal table")
  freeze_at(tab, 300)
  tab.click("Next request")
  expect score(tab) == ["1 of 12 delivered", "3 of 36 stars"]
}

test "a damaged entry costs no other slice, on the screen or in the storage" {
  tab = town_with([perfect_table, damaged])
  expect score(tab) == ["1 of 12 delivered", "3 of 36 stars"]
  choose(tab, "A hexagonal table")
  freeze_at(tab, 120)
  expect tab.stored(:local, "ledger") == saved_text([perfect_table, damaged])
  expect grades_next_time() == ["☆☆☆ 24%", "★★★ 100%"]
}

test "nor does a damaged field beside the list" {
  saved = "\{\"keepsakes\":[{perfect_table}],\"unreadable\":{each("5", "null", `"torn"`, `{}`)}\}"
  tab = enter_town()
  tab.store(:local, "ledger", saved)
  come_back_at_once(tab)
  expect score(tab) == ["1 of 12 delivered", "3 of 36 stars"]
  expect grades_next_time() == ["★★★ 100%"] and tab.stored(:local, "ledger") == saved
}

test "nor does a damaged record, which is left as it is" {
  torn = perfect_table.first_bytes(20)
  tab = enter_town()
  tab.store_file("slices/1", perfect_table.bytes)
  tab.store_file("slices/2", torn.bytes)
  choose(tab, "A hexagonal table")
  freeze_at(tab, 120)
  expect tab.stored_file("slices/2")?.text() == torn
  expect grades_next_time().sorted() == ["★★★ 100%", "☆☆☆ 24%"]
}

test "a ledger that isn't even JSON is left as it is, and new slices are still saved" {
  torn = saved_text([perfect_table]).first_bytes(40)
  tab = enter_town()
  tab.store(:local, "ledger", torn)
  choose(tab, "A hexagonal table")
  freeze_at(tab, 120)
  expect tab.stored(:local, "ledger") == torn and grades_next_time() == ["☆☆☆ 24%"]
}

test "the slices in a list that an earlier version set aside come back" {
  tab = open_tab("/")
  tab.store(:local, "ledger.unread", saved_text([perfect_table, damaged]))
  tab.store(:local, "ledger", saved_text([early_table]))
  expect grades_next_time() == ["☆☆☆ 24%", "★★★ 100%"]
}

type Condition = missing | torn | sound | partly_damaged

test "every sound entry is shown once, oldest last, whichever list it was left in" {
  set_time_limit(2m)
  tab = open_blank_tab()
  var sound = List<Text>()
  for i, key in ["ledger.unread", "ledger.unread.2", "ledger"] {
    kept = entry("\{\"traveler\":{i + 1}\}", 300, 0)
    condition = each(Condition.all)
    tab.store(:local, key, match condition {
      :missing => none
      :torn => kept.first_bytes(20)
      :sound => saved_text([kept])
      :partly_damaged => saved_text(["null", kept])
    })

    if condition is :sound | :partly_damaged { sound.push("for Traveler {i + 1}") }
  }

  tab.visit("/")
  tab.click("Kept slices")
  expect tab.texts(css("dialog li strong + small")) == sound.reversed()
}

test "a press doesn't overwrite what another tab saved a moment before" {
  tab = enter_town()
  choose(tab, "A hexagonal table")
  tab.store(:local, "ledger", saved_text([perfect_table]), is_heard: false)
  freeze_at(tab, 120)
  expect grades_next_time() == ["☆☆☆ 24%", "★★★ 100%"]
}

test "a slice that couldn't be saved is saved with the next one" {
  tab = enter_town()
  choose(tab, "A hexagonal table")
  tab.set_storage_full(true)
  freeze_at(tab, 300)
  expect grades_next_time().is_empty()
  tab.set_storage_full(false)
  freeze_at(tab, 120)
  expect grades_next_time() == ["☆☆☆ 24%", "★★★ 100%"]
}

test "it's still saved if another tab has saved meanwhile" {
  tab = enter_town()
  choose(tab, "A hexagonal table")
  tab.set_storage_full(true)
  freeze_at(tab, 300)
  tab.set_storage_full(false)
  tab.store(:local, "ledger", saved_text([early_table]), is_heard: each(true, false))
  freeze_at(tab, 120)
  expect grades_next_time() == ["☆☆☆ 24%", "★★★ 100%", "☆☆☆ 24%"]
}

test "a slice outlasts a browser that's killed" {
  tab = enter_town()
  choose(tab, "A hexagonal table")
  freeze_at(tab, 300)

  // The browser hadn't yet put this part of its storage on the disk.
  for key in tab.stored_keys(:local) { tab.store(:local, key, none, is_heard: false) }
  tab.close()
  expect grades_next_time() == ["★★★ 100%"]
}

test "a tab saves again once its full storage has been cleared" {
  tab = enter_town()
  choose(tab, "A hexagonal table")
  tab.store(:local, "ledger", saved_text([]))
  tab.set_storage_full(true)
  freeze_at(tab, 300)
  tab.set_storage_full(false)
  tab.store(:local, "ledger", each(none, some("torn")))
  freeze_at(tab, 120)
  expect grades_next_time() == ["☆☆☆ 24%", "★★★ 100%"]
}

test "a slice that couldn't be saved isn't mistaken for the same one from another tab" {
  first = enter_town()
  second = enter_town()
  for tab in [first, second] { choose(tab, "A hexagonal table") }
  first.set_storage_full(true)
  freeze_at(first, 120)
  first.set_storage_full(false)
  freeze_at(second, 120)
  freeze_at(first, 300)
  expect grades_next_time() == ["★★★ 100%", "☆☆☆ 24%", "☆☆☆ 24%"]
}

test "the browser asks before a tab leaves with a slice that it couldn't save" {
  tab = enter_town()
  freeze_at(tab, 60)
  tab.reload()
  expect tab.browser_messages().is_empty()
  tab.click("Enter the town")
  tab.set_storage_full(true)
  freeze_at(tab, 60)
  tab.reload()
  expect tab.browser_messages() == ["Leave site?"]
}

test "a press adds one record and changes no other, however many there are" {
  set_time_limit(3m)
  tab = enter_town()
  keys = List.filled_by(each(150, 1100), i => "slices/{i.zero_pad(15)}")
  for key in keys { tab.store_file(key, perfect_table.bytes) }
  choose(tab, "A hexagonal table")
  freeze_at(tab, 120)
  tab.reload()
  wait(200ms)
  tab.click("Kept slices")
  expect tab.has_text(css("dialog"), "You've frozen {(keys.size + 1).with_commas()} slices.")
  expect grades(tab)[..2] == ["☆☆☆ 24%", "★★★ 100%"]
  for key in keys { expect tab.stored_file(key)?.text() == perfect_table }
}

test "changing a preference leaves the old lists as they are" {
  tab = enter_town()
  key = each("ledger", "ledger.unread")
  tab.store(:local, key, saved_text([perfect_table]))
  for choice in ["Half speed", "Chalk outline", "Half speed"] { tab.click(choice) }
  expect tab.stored(:local, key) == saved_text([perfect_table])
}

type Side = left | right

// Two slices of the cube that the cabinet tells apart.
table Corner | tick: Int | grade: Str {
  small      | 60        | "☆☆☆ 6%"
  large      | 120       | "☆☆☆ 24%"
}

type Step = press(Side, Corner) | reload(Side) | fill_storage | make_room | lose_local_storage

fn any_step(edit rng: random.Rng) -> Step {
  side = Side.all[rng.below(2)]
  match rng.below(8) {
    0 => :reload(side)
    1 | 2 => :fill_storage
    3 => :make_room
    4 => :lose_local_storage
    else => :press(side, Corner.all[rng.below(2)])
  }
}

// A hidden tab has no frames, which makes the test much quicker.
fn press_in_turn(tab: BrowserTab, corner: Corner) {
  tab.set_frame_rate(10)
  tab.show()
  if tab.is_visible("Enter the town") { tab.click("Enter the town") }
  if tab.is_visible("Call the visitor") { choose(tab, "A hexagonal table") }
  wait(100ms)
  freeze_at(tab, corner.tick)
  tab.hide()
}

test "whatever two tabs and their storage do, each press is there next time, once and in order" {
  set_time_limit(3m)

  // A run takes seconds, so there are only a few. Its presses fit on the cabinet's first shelf.
  var rng = random.new(each(0..10))
  steps = List.filled_by(10, _ => any_step(edit rng))
  tabs = [enter_town(), enter_town()]
  for tab in tabs { tab.hide() }
  var pressed = List<Text>(), is_full = false, has_unsaved = [false, false]
  last_steps: List<Step> = [:make_room, :press(:left, :small), :press(:right, :small)]
  for step in steps + last_steps {
    match step {
      :press(side, corner) => {
        press_in_turn(tabs[Int(side)], corner)
        pressed.push(corner.grade)
        has_unsaved[Int(side)] = is_full
      }
      // A player who's asked whether to leave says no.
      :reload(side) => if not has_unsaved[Int(side)] { tabs[Int(side)].reload() }
      :fill_storage | :make_room => {
        is_full = step == :fill_storage
        for tab in tabs { tab.set_storage_full(is_full) }
      }
      :lose_local_storage => tabs[0].store(:local, "ledger", none)
    }
  }

  expect grades_next_time() == pressed.reversed()
}

fn entry(client: Str, tick: Int, likeness: Int) -> Text {
  "\{\"client\":{client},\"tick\":{tick},\"verdict\":\{\"scored\":{likeness}\}\}"
}

test "a saved score that its slice doesn't earn is never shown" {
  tab = town_with([entry(`{"citizen":"pen"}`, 0, 100), entry(`{"traveler":1}`, 0, 100)])
  expect tab.is_visible("A sheep pen, 0 stars")
  expect served(tab) == "0 served, still counting"
  tab.click("Kept slices")
  expect grades(tab) == ["being judged…", "not scored"]
  wait(100ms)
  expect grades(tab) == ["not scored", "not scored"]
  expect score(tab) == ["0 of 12 delivered", "0 of 36 stars"]
  expect served(tab) == "0 served"
}

test "a slice gets the stars that it earns, whatever was saved with it" {
  tab = town_with([
    entry(`{"citizen":"table"}`, 284, 3),
    entry(`{"citizen":"table"}`, 120, 100),
    entry(`{"traveler":1}`, 260, 0),
  ])
  wait(100ms)
  expect tab.is_visible("A hexagonal table, 2 stars") and served(tab) == "1 served"
  tab.click("Kept slices")
  expect grades(tab) == ["★★★ 100%", "☆☆☆ 24%", "★★☆ 91%"]
}

test "the yards are right as soon as the page opens, and the rest are judged soon after" {
  tab = town_with([
    entry(`{"citizen":"rug"}`, 400, 100),
    entry(`{"citizen":"rug"}`, 344, 79),
    entry(`{"traveler":2}`, 410, 100),
  ])
  expect tab.is_visible("An oval rug, 3 stars") and tab.texts(css("h2")) == ["A hexagonal table"]
  tab.click("Kept slices")
  wait(100ms)
  expect grades(tab) == ["★★★ 100%", "☆☆☆ 79%", "★★★ 100%"]
}

test "both old lists, a slice's record and a meeting's all count together" {
  tab = enter_town()
  rug = `{"client":{"citizen":"rug"},"tick":400,"verdict":"miscounted"}`
  knot = `{"client":{"traveler":1},"tick":260,"verdict":"miscounted"}`
  tab.store(:local, "ledger.unread", saved_text([rug]))
  tab.store(:local, "ledger", saved_text([knot]))
  tab.store_file("slices/1", entry(`{"citizen":"table"}`, 120, 100).bytes)
  save_meeting(tab, 2)
  come_back(tab)
  expect score(tab) == ["1 of 12 delivered", "3 of 36 stars"]
  expect served(tab) == "1 served" and tab.is_visible("1 traveler is waiting")
  tab.click("Meet a new traveler")
  expect client_on_show(tab) == "Traveler 3"
  tab.click("Kept slices")
  expect tab.texts(css("dialog li strong"))
    == ["From a cube", "From a trefoil knot", "From a finger"]
  expect grades(tab) == ["☆☆☆ 24%", "★★★ 100%", "★★★ 100%"]
}
