import ./commission { Commission }

fn ledger_of(keepsakes: [Keepsake]) -> Ledger {
  var judgments = Judgments()
  for keepsake in keepsakes { judgments.add(keepsake) }
  Ledger(keepsakes.map(keepsake => keepsake.press()), judgments, [], :complete)
}

fn kept_for(client: Client, ticks_early: Int) -> Keepsake {
  commission = Commission(client)
  Keepsake(commission, commission.request.tick - ticks_early)
}

fn kept(errand: Errand, ticks_early: Int) -> Keepsake { kept_for(:citizen(errand), ticks_early) }

test "the closest accepted slice is the one that's used" {
  ledger =
    ledger_of([kept(:rug, 24), kept(:rug, 8), kept(:table, 0), kept(:rug, 16), kept(:pen, 24)])
  expect ledger.keepsakes.map(keepsake => keepsake.verdict.closeness()) == [86, 94, 100, 90, 79]
  expect ledger.best(:rug) == kept(:rug, 8) and ledger.stars(:rug) == 2
  expect ledger.best(:pen) is none and ledger.stars(:pen) == 0
}

test "the next errand skips those that are done, and goes round to any that was skipped" {
  ledger = ledger_of([kept(:table, 0), kept(:statue, 0)])
  expect ledger.next_after(:citizen(:rug)) == :citizen(:wheels)
  expect ledger.next_after(:citizen(:pond)) == :citizen(:rug)
  expect ledger_of(Errand.all.map(errand => kept(errand, 0))).next_after(:citizen(:rug))
    == :traveler(1)
}

test "the next traveler is a new one, and only those who accept count as served" {
  ledger =
    ledger_of([kept_for(:traveler(1), 5), kept_for(:traveler(1), 0), kept_for(:traveler(2), 400)])
  expect ledger.keepsakes.map(keepsake => keepsake.verdict.is_accepted()) == [true, true, false]
  expect ledger.new_traveler_or_citizen(after: 0) == :traveler(3)
    and ledger.next_after(:traveler(3)) == :traveler(4)
  expect ledger.travelers_served().size == 1
}

test "a traveler whose slice hasn't been judged has been met, but not yet served" {
  ledger = Ledger([kept_for(:traveler(1), 0).press()], Judgments(), [], :complete)
  expect ledger.new_traveler_or_citizen(after: 0) == :traveler(2)
    and ledger.travelers_served().size == 0
}

test "a traveler who was only called is skipped too, even when the numbers start again" {
  ledger = Ledger([], Judgments(), [4, 1, 1_000_000_000, 2], :complete)
  expect ledger.new_traveler_or_citizen(after: 0) == :traveler(3)
    and ledger.new_traveler_or_citizen(after: 3) == :traveler(5)
  expect ledger.next_after(:traveler(999_999_999)) == :traveler(3)
}

test "until all of the storage has been read, a citizen comes in place of a new traveler" {
  reading = each(Reading.loading, Reading.unavailable)
  furnished = Ledger { ..ledger_of(Errand.all.map(errand => kept(errand, 0))), reading }
  expect furnished.first_client() == :citizen(:rug)
  expect furnished.next_after(:citizen(:statue)) == :citizen(:rug)
  begun = Ledger { ..ledger_of([kept(:rug, 0)]), reading }
  expect begun.next_after(:traveler(1)) == :citizen(:table)
}

test "those who wait are in order, and leave out the served and the unjudged" {
  refused = kept_for(:traveler(2), 400)
  accepted = kept_for(:traveler(1), 0)
  var judgments = Judgments()
  for keepsake in [refused, accepted] { judgments.add(keepsake) }
  unjudged = Press { client: :traveler(3), tick: 0 }
  ledger =
    Ledger([unjudged, refused.press(), accepted.press()], judgments, [10, 9, 3, 1, 9], :complete)
  expect ledger.travelers_waiting() == [2, 9, 10] and ledger.is_counting()
  expect not Ledger([kept(:rug, 0).press()], Judgments(), [], :complete).is_counting()
}
