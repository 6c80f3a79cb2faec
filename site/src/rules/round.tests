import ./candidate { suitable }
import ./client { TravelerNumber }
import ./errand { Errand }
import ./keepsake { Judgments }
import ./verdict { Verdict }

fn having_met(numbers: [TravelerNumber]) -> Ledger { Ledger([], Judgments(), numbers, :complete) }

fn pressed(edit round: Round) -> Keepsake? {
  fresh = try round.press()
  fresh.hand_in()
}

test "a round goes from the town to the reveal, and only one press of many counts" {
  table_commission = Commission(:citizen(:table))
  var round = Round(Commission(:citizen(:pen)))
  round.choose(table_commission)
  round.advance(300)
  expect pressed(edit round) is none and round.screen == :town and not round.shows_solid()
  expect round.start(having_met([]))
  expect pressed(edit round) is none and round.screen == :watching
  round.advance(300)
  expect not round.shows_solid()
  expect pressed(edit round) == Keepsake(table_commission, 300) and round.shows_solid()
  expect pressed(edit round) is none and round.attempt.outcome == :kept(:scored(100))
}

test "a pass can't be left or begun again, and so always ends in the reveal" {
  var round = Round(Commission(:citizen(:table)))
  expect round.start(having_met([]))
  round.advance(599)
  round.choose(Commission(:citizen(:rug)))
  expect not round.start(having_met([]))
  expect round.attempt.tick == 599 and round.commission.client == :citizen(:table)
  round.advance(1)
  expect round.screen == :reveal and pressed(edit round) is none
}

test "the welcome screen shows no citizen's pass, and the town shows the chosen one" {
  commission = Commission(:citizen(each(Errand.all)))
  var round = Round(commission)
  expect round.pass_on_show().points_at(300) != commission.request.pass.points_at(300)
  round.choose(commission)
  expect round.pass_on_show().points_at(300) == commission.request.pass.points_at(300)
}

fn trial_with(candidate: Candidate) -> Round {
  var round = Round(Commission(:citizen(:rug)))
  round.choose(Commission(:citizen(:rug)))
  round.begin_trial(is_slow: false)
  round.offer(candidate)
  round
}

test "a trial calls no traveler who's been met, and gives no second try" {
  var round = trial_with(suitable(1))
  round.choose(Commission(:citizen(:table)))
  expect not round.start(having_met([1])) and round.screen == :briefing
  expect not round.start(Ledger([], Judgments(), [], :loading))
  expect not round.start(Ledger([], Judgments(), [], :unavailable))
  expect round.start(having_met([2])) and round.commission.client == :traveler(1)
  round.leave_trial()
  round.advance(600)
  expect round.trial is not none and not round.start(having_met([]))
}

// Calls the visitor, and lets the whole pass go by a tick at a time.
fn ticks_with_lit_chalk(take round: Round) -> List<Int> {
  expect not round.lights_chalk() and round.start(having_met([]))
  var lit = List<Int>()
  for tick in 0..=last_tick {
    if round.lights_chalk() { lit.push(tick) }
    round.advance(1)
  }

  lit
}

fn ticks_through(first: Int, last: Int) -> List<Int> {
  List.filled_by(last - first + 1, i => first + i)
}

test "the chalk is lit at just the ticks that have the right pieces and holes" {
  (commission, first, last) = each(
    (Commission(:citizen(:pen)), 128, 313),
    (Commission(:citizen(:table)), 5, 595),
    (Commission(:citizen(:stable)), 275, 325),
    (Commission(:traveler(5)), 313, 342),
  )
  var round = Round(commission)
  round.choose(commission)
  expect ticks_with_lit_chalk(round) == ticks_through(first, last)
}

test "a poor likeness lights the chalk too, and a press puts it out" {
  var round = Round(Commission(:citizen(:pen)))
  expect round.start(having_met([]))
  round.advance(200)
  expect round.lights_chalk()
  expect pressed(edit round)?.verdict == Verdict.scored(40) and not round.lights_chalk()
}

test "in a trial the chalk lights as in any pass, but only until the fog falls" {
  candidate = suitable(2)
  fall = Fog(candidate, 1).fall
  in_clear_air = ticks_with_lit_chalk(Round(candidate.commission))
  expect in_clear_air.has(fall - 1) and in_clear_air.has(fall)
  expect ticks_with_lit_chalk(trial_with(candidate)) == in_clear_air.filter(tick => tick < fall)
}
