fn ledger_of(keepsakes: [Keepsake]) -> Ledger {
  var ledger = Ledger()
  for keepsake in keepsakes { ledger.add(keepsake) }
  ledger
}

fn scored(errand: Errand, likeness: Int) -> Keepsake {
  Keepsake { errand, tick: likeness, verdict: :scored(likeness) }
}

test "the closest accepted slice is the one that's used" {
  ledger = ledger_of([
    scored(:rug, 85), scored(:rug, 93), scored(:table, 99), scored(:rug, 91), scored(:pen, 79),
  ])
  expect ledger.best(:rug) == scored(:rug, 93) and ledger.stars(:rug) == 2
  expect ledger.best(:pen) is none and ledger.stars(:pen) == 0
}

test "the next errand skips those that are done, and goes round to any that was skipped" {
  ledger = ledger_of([scored(:table, 90), scored(:statue, 90)])
  expect ledger.waiting_after(:rug) == Errand.wheels
  expect ledger.waiting_after(:pond) == Errand.rug
  expect ledger_of(Errand.all.map(errand => scored(errand, 80))).waiting_after(:rug) is none
}

test "a ledger reads back as it was saved" (keepsakes: List<Keepsake>) {
  expect json.decode<Ledger>(json.encode(ledger_of(keepsakes))).keepsakes == keepsakes
}
