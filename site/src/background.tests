import test_tabs { BrowserTab, becomes_true, wait }
import ./playing { enter_town, saved_text, served, wait_for_tick }

data NoWorker {}

NoWorker is Worker {
  fn run(self, _job: Job) -> Worker.run { :no_worker }
}

with test_tabs, Worker = NoWorker {}

// Another tab saves a perfect slice for each of the first three travelers.
fn serve_three(tab: BrowserTab) {
  tab.store(:local, "ledger", saved_text([
    `{"client":{"traveler":1},"tick":260,"verdict":"miscounted"}`,
    `{"client":{"traveler":2},"tick":410,"verdict":"miscounted"}`,
    `{"client":{"traveler":3},"tick":290,"verdict":"miscounted"}`,
  ]))
}

test "with no worker, the page has frames between one traveler and the next" {
  tab = enter_town()
  serve_three(tab)
  var seen = Set.of([served(tab)])
  for _ in 0..20 {
    wait(50ms)
    seen.add(served(tab))
  }

  expect seen.has("1 served, still counting") and seen.has("2 served, still counting")
  expect served(tab) == "3 served"
}

// Judging a traveler takes several frames' time, and the fake is asked once for each.
test "whenever slices come, they're all judged, but never during a pass" {
  tab = enter_town()
  arrival = each("before the call", "in the lead-in", "in the pass")
  if arrival == "before the call" { serve_three(tab) }
  tab.click("Call the visitor")
  judged_before = Worker.run.calls.size
  if arrival == "in the lead-in" { serve_three(tab) }
  wait_for_tick(30)
  if arrival == "in the pass" { serve_three(tab) }
  wait(1s)
  expect judged_before <= 1 and Worker.run.calls.size == judged_before

  tab.press("space")
  wait(2s)
  tab.click("Skip for now")
  expect served(tab) == "3 served"
}

test "with no worker, a trial's traveler is found over many frames" {
  tab = enter_town()
  tab.click("The trial by fog")
  wait(1s)
  expect tab.is_visible("Finding a traveler…")
  expect becomes_true(10s, () => tab.is_visible("Traveler 1"))
}
