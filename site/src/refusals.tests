// What the page says when the browser refuses to save.
import random
import test_tabs { BrowserTab, becomes_true, css, wait }
import ./playing {
  Play, answer, begin_trial, bests, choose, enter_town, fifteen, freeze_at, play_round, play_trial,
  score, tally, wait_for_tick,
}

with test_tabs

fn is_warned(tab: BrowserTab) -> Bool {
  wait(100ms)
  tab.screen().contains("couldn't be saved")
}

fn is_warned_in_cabinet(tab: BrowserTab) -> Bool {
  tab.click("Kept slices")
  is_shown = tab.has_text(css("dialog"), "couldn't be saved")
  expect not (is_shown and tab.has_text(css("dialog"), "throws nothing away"))
  tab.click("Close")
  is_shown
}

fn next_visit() -> BrowserTab {
  tab = enter_town()
  tab.hide()
  expect becomes_true(10s, () => not tab.screen().contains("still counting"))
  tab
}

test "the warning stays until the refused slices have been saved" {
  set_time_limit(2m)
  tab = enter_town()
  tab.set_frame_rate(30)
  tab.set_storage_full(true)
  for tick in [400, 300] {
    freeze_at(tab, tick)
    expect is_warned(tab)
    tab.click("Next request")
    expect is_warned(tab) and is_warned_in_cabinet(tab)
  }

  tab.set_storage_full(false)
  choose(tab, "A sheep pen")
  expect is_warned(tab)
  freeze_at(tab, 284)
  expect not is_warned(tab) and not is_warned_in_cabinet(tab)
  next = next_visit()
  expect score(next) == ["3 of 12 delivered", "9 of 36 stars"] and not is_warned(next)
}

test "a refused trial keeps the warning up until it's saved with the next trial" {
  set_time_limit(5m)
  tab = enter_town()
  tab.set_storage_full(true)
  _ = begin_trial(tab)
  _ = play_trial(tab, fifteen)
  tab.click("See the summary")
  wait(1.4s)
  expect is_warned(tab)
  tab.set_storage_full(false)
  tab.click("Back to the town")
  choose(tab, "A hexagonal table")
  freeze_at(tab, 300)
  tab.click("Next request")
  expect is_warned(tab) and bests(next_visit())[0] == "none yet"

  _ = begin_trial(tab)
  expect is_warned(tab)
  _ = play_trial(tab, List<Play>.filled(5, (none, "a cube")))
  expect not is_warned(tab) and bests(next_visit())[0] == "15 of 25"
}

test "a refused setting is named in the warning, and is saved with the next slice" {
  tab = enter_town()
  tab.set_storage_full(true)
  tab.click("Half speed")
  expect tab.texts(css("[role=alert]"))
    == ["Your latest settings couldn't be saved, and will be lost if you leave or reload."]
  tab.set_storage_full(false)
  expect not next_visit().is_checked("Half speed")

  choose(tab, "A hexagonal table")
  tab.click("Call the visitor")
  wait_for_tick(300, is_slow: true)
  tab.press("space")
  expect tally(tab).last() == "100%" and not is_warned(tab)
  next = next_visit()
  expect next.is_checked("Half speed") and score(next)[0] == "1 of 12 delivered"
}

type Kind = slices | meetings | trials | settings

// What README.md says that a tab is left holding: each kind is saved with the next of its kind,
// and the settings with a slice too.
type Holdings { is_full: Bool = false, refused: Set<Kind> = Set() }

fn Holdings.save(edit self, kind: Kind) {
  if @is_full { @refused.add(kind) } else { @refused.swap_remove(kind) }
  if kind == :slices and not @is_full { @refused.swap_remove(:settings) }
}

fn Holdings.expect_shown(self, tab: BrowserTab) {
  expect is_warned(tab) == not @refused.is_empty()
  warning = tab.texts(css("[role=alert]")).join("")
  expect Kind.all.filter(kind => warning.contains(kind.name))
    == Kind.all.filter(kind => @refused.has(kind))
}

// Goes from the town and back, by a way that saves this kind, and looks at each screen.
fn play_to_save(tab: BrowserTab, kind: Kind, edit held: Holdings) {
  match kind {
    :settings => {
      tab.click("Chalk outline")
      held.save(:settings)
    }
    :slices => {
      choose(tab, "An oval rug")
      freeze_at(tab, 30)
      held.save(:slices)
      held.expect_shown(tab)
      tab.click("Skip for now")
    }
    :meetings => {
      tab.click("Meet a new traveler")
      tab.click("Call the visitor")
      held.save(:meetings)
      wait_for_tick(700)
      held.expect_shown(tab)
      tab.click("Skip for now")
    }
    :trials => {
      tab.click("The trial by fog")
      for round in 1..=5 {
        held.expect_shown(tab)
        play_round(tab, 60)
        for saved in [Kind.meetings, Kind.slices] { held.save(saved) }
        held.expect_shown(tab)

        // The trial's own record may fare differently from its rounds'.
        if round == 5 { set_full(tab, not held.is_full, edit held) }
        answer(tab, "a cube")
        if round == 5 { held.save(:trials) }
        held.expect_shown(tab)
        if round < 5 { tab.click("Next round") }
      }

      tab.click("Leave the trial")
    }
  }

  held.expect_shown(tab)
  expect is_warned_in_cabinet(tab) == not held.refused.is_empty()
}

fn set_full(tab: BrowserTab, is_full: Bool, edit held: Holdings) {
  tab.set_storage_full(is_full)
  held.is_full = is_full
}

test "whatever is refused and whenever, each screen names just what's still unsaved" {
  set_time_limit(4m)
  var rng = random.new(each(0..4))
  var kinds = Kind.all[..] + [Kind.slices, Kind.meetings, Kind.settings]
  rng.shuffle(edit kinds)
  tab = enter_town()
  tab.set_frame_rate(10)
  var held = Holdings {}
  for kind in kinds {
    set_full(tab, rng.below(2) == 0, edit held)
    play_to_save(tab, kind, edit held)
  }

  // The browser asks about any record that isn't on the disk, so it's a second opinion.
  tab.reload()
  expect tab.browser_messages().is_empty() == held.refused.keys().all(kind => kind == :settings)
}
