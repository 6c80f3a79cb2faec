fn ledger_of(keepsakes: [Keepsake]) -> Ledger {
  var ledger = Ledger()
  for keepsake in keepsakes { ledger.add(keepsake) }
  ledger
}

fn scored(errand: Errand, likeness: Int) -> Keepsake {
  Keepsake { client: :citizen(errand), tick: likeness, verdict: :scored(likeness) }
}

test "the closest accepted slice is the one that's used" {
  ledger = ledger_of([
    scored(:rug, 85), scored(:rug, 93), scored(:table, 99), scored(:rug, 91), scored(:pen, 79),
  ])
  expect ledger.best(:rug) == scored(:rug, 93) and ledger.stars(:rug) == 2
  expect ledger.best(:pen) is none and ledger.stars(:pen) == 0
}

test "the next errand skips those that are done, and goes round to any that was skipped" {
  ledger = ledger_of([scored(:table, 90), scored(:statue, 90)])
  expect ledger.next_after(:citizen(:rug)) == :citizen(:wheels)
  expect ledger.next_after(:citizen(:pond)) == :citizen(:rug)
  expect ledger_of(Errand.all.map(errand => scored(errand, 80))).next_after(:citizen(:rug))
    == :traveler(1)
}

test "the next traveler is a new one, and only those who accept count as served" {
  ledger = ledger_of([
    Keepsake { client: :traveler(1), tick: 9, verdict: :scored(85) },
    Keepsake { client: :traveler(1), tick: 9, verdict: :scored(95) },
    Keepsake { client: :traveler(2), tick: 9, verdict: :miscounted },
  ])
  expect ledger.traveler_after(0) == :traveler(3)
    and ledger.next_after(:traveler(3)) == :traveler(4)
  expect ledger.travelers_served().size == 1
}
