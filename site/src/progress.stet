// What the player has kept, which lasts from one visit to the next.
import ./known
import ./meetings
import ./rules/commission { Commission }
import ./rules/errand { Errand }
import ./rules/keepsake { Keepsake, Press }
import ./rules/ledger { Ledger }
import ./rules/round { FreshSlice }
import ./rules/scorecard { Best, Scorecard, lamps_lit }
import ./rules/slice { Slice }
import ./rules/traveler
import ./rules/trial { Trial }
import ./saving
import ./solids/solid { Solid }
import ./stores
import ./trials

pub live presses = saving.entries.map(entry => entry.press())

// A trial's travelers have been met, even if their meetings were lost.
live called = meetings.called + trials.cards.flat_map(card => card.turns.map(turn => turn.traveler))

pub live ledger =
  Ledger(@presses, known.judgments, @called, stores.reading)

pub live full_speed_best = Best(trials.cards, known.judgments, false)
pub live half_speed_best = Best(trials.cards, known.judgments, true)
pub live lamps = lamps_lit(@full_speed_best, @half_speed_best)

// The trials that had been saved before this tab's latest.
var earlier_cards = List<Scorecard>()

// Until the storage has been read, a traveler who seems to be waiting may have been served.
pub live is_counting = stores.reading == :loading or @ledger.is_counting()
pub live travelers_waiting = if stores.reading == :loading { [] } else { @ledger.travelers_waiting() }

// What stands in each errand's yard: the best slice that was delivered, or else the request.
pub data Yard { errand: Errand, slice: Slice, is_delivered: Bool }

pub live yards = Errand.all.map(errand => {
  request = known.commission_from(:citizen(errand)).request
  if @ledger.best(errand) is some(best) {
    Yard { errand, slice: request.pass.slice_at(best.tick), is_delivered: true }
  } else {
    Yard { errand, slice: request.wanted, is_delivered: false }
  }
})

// A kept slice, and the solid that it came from.
pub fn cut_again(press: Press) -> (Solid, Slice) {
  match press.client {
    :citizen(errand) =>
      (errand.solid, known.commission_from(press.client).request.pass.slice_at(press.tick))
    :traveler(number) => {
      pass = traveler.pass_of(number)
      (pass.solid, pass.slice_at(press.tick))
    }
  }
}

pub fn meet(commission: Commission) {
  claim if commission.client is :traveler(number) { meetings.add(traveler: number) called }

  known.add_thing(commission.client, commission.thing())
  if commission.client is :traveler(number) { meetings.add(number) }
}

pub fn record(take fresh: FreshSlice) -> Keepsake {
  claim result == fresh.keepsake and saving.add(kept: result) called

  keepsake = fresh.hand_in()
  known.add_judgment(keepsake)
  saving.add(keepsake)
  keepsake
}

pub fn record_trial(trial: Trial) {
  proved require trial.is_finished()
  claim trials.add(card: Scorecard(trial)) called

  @earlier_cards = trials.cards
  trials.add(Scorecard(trial))
}

// What the trial that this tab has just finished had to beat.
pub fn best_before(trial: Trial) -> Best { Best(@earlier_cards, known.judgments, trial.is_slow) }
