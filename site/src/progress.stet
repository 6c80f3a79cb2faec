// What the player has kept, which lasts from one visit to the next.
import ./game
import ./judges
import ./meetings
import ./rules/archive { favorite }
import ./rules/client { Client }
import ./rules/commission { Commission }
import ./rules/errand { Errand }
import ./rules/keepsake { Findings, Judgments, Keepsake, Press, judge_all }
import ./rules/ledger { Ledger }
import ./rules/round { FreshSlice }
import ./rules/scorecard { Best, Scorecard, favorites, lamps_lit, presses_in }
import ./rules/slice { Slice }
import ./rules/traveler
import ./rules/trial { Trial }
import ./saving
import ./solids/solid { Solid }
import ./trials

pub live is_loading = saving.is_loading or meetings.is_loading or trials.is_loading
pub live is_unavailable = saving.is_unavailable or meetings.is_unavailable or trials.is_unavailable
pub live presses = saving.entries.map(entry => entry.press())
pub var judgments = Judgments()

// A trial's travelers have been met, even if their meetings were lost.
live called = meetings.called + trials.cards.flat_map(card => card.turns.map(turn => turn.traveler))
pub live ledger = Ledger(@presses, @judgments, @called, not @is_loading and not @is_unavailable)

pub live full_speed_best = Best(trials.cards, @judgments, false)
pub live half_speed_best = Best(trials.cards, @judgments, true)
pub live lamps = lamps_lit(@full_speed_best, @half_speed_best)

// The trials that had been saved before this tab's latest.
var earlier_cards = List<Scorecard>()

// These are judged from the last. A trial has its own copy of each press, in case a slice is lost.
live unjudged = (
  presses_in(trials.cards) + @ledger.unjudged + presses_in(favorites(trials.cards))
).filter(press => @judgments.find(press) is none)

// Until the storage has been read, a traveler who seems to be waiting may have been served.
pub live is_counting = @is_loading or @ledger.is_counting()
pub live travelers_waiting = if @is_loading { [] } else { @ledger.travelers_waiting() }

// The thing that each client wants, once their request has been worked out.
pub var things = Map<Client, Text>()

// Each errand's request is worked out once, since its solid has to be modeled first.
var commissions = Errand.all.map(errand => Commission(:citizen(errand)))

pub fn commission_from(client: Client) -> Commission {
  if client is :citizen(errand) { @commissions[Int(errand)] } else { Commission(client) }
}

// Judges the slices that came from the storage. The yards' are needed at once. The rest go to a
// worker, since a traveler's request alone takes several frames to work out: the best trials', and
// then the newest first. Then it finds what the other waiting travelers want.
task judge_saved {
  run while game.screen != :watching
  restart on @presses, meetings.called, trials.cards

  for errand in Errand.all {
    tick = favorite(saving.entries, errand) else continue
    if @judgments.find(Press { client: :citizen(errand), tick }) is none {
      @judgments.add(Keepsake(commission_from(:citizen(errand)), tick))
    }
  }

  loop {
    client = @unjudged.last()?.client else first_without_thing() else return
    ticks =
      Set.of(@unjudged.filter(press => press.client == client).map(press => press.tick)).keys()
    if await judges.judge(client, ticks) { continue }

    // With no worker the page does the work itself, and rests in between so that it can be used.
    await sleep(200ms)
    add_findings(judge_all(client, ticks))
  }
}

fn first_without_thing() -> Client? {
  :traveler(
    try @ledger.travelers_waiting().first_where(number => not @things.has(:traveler(number)))
  )
}

pub fn add_findings(findings: Findings) {
  @things[findings.client] = findings.thing
  for kept in findings.keepsakes { @judgments.add(kept) }
}

// What stands in each errand's yard: the best slice that was delivered, or else the request.
pub data Yard { errand: Errand, slice: Slice, is_delivered: Bool }

pub live yards = Errand.all.map(errand => {
  request = commission_from(:citizen(errand)).request
  if @ledger.best(errand) is some(best) {
    Yard { errand, slice: request.pass.slice_at(best.tick), is_delivered: true }
  } else {
    Yard { errand, slice: request.wanted, is_delivered: false }
  }
})

// A kept slice, and the solid that it came from.
pub fn cut_again(press: Press) -> (Solid, Slice) {
  match press.client {
    :citizen(errand) => (errand.solid, @commissions[Int(errand)].request.pass.slice_at(press.tick))
    :traveler(number) => {
      pass = traveler.pass_of(number)
      (pass.solid, pass.slice_at(press.tick))
    }
  }
}

pub fn meet(commission: Commission) {
  claim if commission.client is :traveler(number) { meetings.add(traveler: number) called }

  @things[commission.client] = commission.thing()
  if commission.client is :traveler(number) { meetings.add(number) }
}

pub fn record(take fresh: FreshSlice) -> Keepsake {
  claim result == fresh.keepsake and saving.add(kept: result) called

  keepsake = fresh.hand_in()
  @judgments.add(keepsake)
  saving.add(keepsake)
  keepsake
}

pub fn record_trial(trial: Trial) {
  proved require trial.is_finished()
  claim trials.add(card: Scorecard(trial)) called

  @earlier_cards = trials.cards
  trials.add(Scorecard(trial))
}

// What the trial that this tab has just finished had to beat.
pub fn best_before(trial: Trial) -> Best { Best(@earlier_cards, @judgments, trial.is_slow) }
