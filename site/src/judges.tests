import test_tabs { BrowserTab, css, wait }
import ./playing { enter_town, saved_text }

data NoWorker {}

NoWorker is Judges {
  fn judge(self, _client: Client, _ticks: [Tick]) -> Judges.judge { :no_worker }
}

with test_tabs, Judges = NoWorker {}

// Another tab saves a perfect slice for each of the first three travelers.
fn serve_three(tab: BrowserTab) {
  tab.store(:local, "ledger", saved_text([
    `{"client":{"traveler":1},"tick":260,"verdict":"miscounted"}`,
    `{"client":{"traveler":2},"tick":410,"verdict":"miscounted"}`,
    `{"client":{"traveler":3},"tick":290,"verdict":"miscounted"}`,
  ]))
}

fn served(tab: BrowserTab) -> Text { tab.texts(css(".served")).join("") }

test "with no worker, the page has frames between one traveler and the next" {
  tab = enter_town()
  serve_three(tab)
  var seen = Set.of([served(tab)])
  for _ in 0..20 {
    wait(50ms)
    seen.add(served(tab))
  }

  expect seen.has("1 served") and seen.has("2 served") and served(tab) == "3 served"
}
