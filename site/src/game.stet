// The state of play. It goes round from the town, to watching the square, to the reveal.
import ./bests
import ./known
import ./preferences
import ./progress
import ./rules/candidate { Candidate }
import ./rules/client { Client }
import ./rules/errand { Errand }
import ./rules/pass { Tick, last_tick, ticks_per_second }
import ./rules/round { Round }
import ./rules/slice { Counts }
import ./solids/solid { Solid }
import ./sound
import ./stores
import ./timeline
import ./viewpoint

// The camera takes this long to settle on the square, and the pass waits for it.
const lead_in = 1.5

// A second press that comes on the heels of the first mustn't skip the reveal, or the summary.
const unveiling = 1.2

pub var round = Round(known.commission_from(:citizen(:rug)))
pub live screen = @round.screen
pub live client = @round.commission.client
pub live attempt = @round.attempt
pub live request = @round.commission.request
pub live trial = @round.trial

// A trial keeps the speed that it began at.
pub live is_slow = @trial?.is_slow else preferences.chosen.is_slow

// How far the pass has run. A frame seldom lasts a whole number of ticks.
var ticks_due = 0.0

// Ticks in each of the player's seconds. It's settled when the visitor is called.
pub var pace = F64(ticks_per_second)

// The errand whose yard is about to get the slice that was just kept.
pub var delivery: Errand? = none

pub var seconds = 0.0
var screen_began_at = 0.0
pub live seconds_on_screen = @seconds - @screen_began_at
pub live has_settled = @seconds_on_screen >= unveiling
pub live is_unveiled = @screen == :reveal and @has_settled

// The moment of the pass that's on show.
pub live tick_on_show = match @screen {
  :welcome => to_tick(270.0 + 230.0 * (@seconds * 0.4).sin())
  :reveal => timeline.tick
  else => @attempt.tick
}

pub live slice_on_show = @round.pass_on_show().slice_at(@tick_on_show)
pub live counts_in_sight = @round.counts_in_sight()

fn to_tick(ticks: F64) -> Tick { ticks.to_int_clamped(0, last_tick) }

fn begin_screen() {
  @screen_began_at = @seconds
  match @screen {
    :welcome | :town | :seeking | :briefing | :summary =>
      viewpoint.swing_to(viewpoint.whole_town, 1.4)
    :watching => viewpoint.swing_to(viewpoint.square, lead_in - 0.3)
    :naming => {}
    :reveal => {
      viewpoint.swing_to(viewpoint.outside(@client), 1.7, delay: 0.45)
      timeline.begin(if @attempt.outcome == :missed { @request.tick } else { @attempt.tick })
    }
  }
}

pub fn choose(client: Client) {
  before = copy @screen
  @round.choose(known.commission_from(client))
  if @screen != before { begin_screen() }
}

pub fn enter_town() { choose(progress.ledger.first_client()) }

pub fn choose_next() { choose(progress.ledger.next_after(@client)) }

pub fn choose_new_traveler() {
  choose(progress.ledger.new_traveler_or_citizen(after: @client.number() else 0))
}

// A later read of the storage can fail too, and then a traveler who was on offer may not be new.
task withdraw_traveler {
  run while @screen == :town and @client is :traveler(_) and stores.reading != :complete

  enter_town()
}

pub fn begin_trial() {
  @round.begin_trial(@is_slow)
  @delivery = none
  begin_screen()
}

pub fn brief(candidate: Candidate) { @round.offer(candidate) }

pub fn move_on() {
  @round.move_on()
  begin_screen()
}

pub fn leave_trial() {
  @round.leave_trial()
  begin_screen()
  enter_town()
}

pub fn start() {
  claim Round.start called
  claim after Round.start(started, _) returned true {
    any progress.meet(met) returned _ { met.client == started.commission.client }
  }

  if not @round.start(progress.ledger) { return }
  progress.meet(@round.commission)
  @delivery = none
  @ticks_due = 0.0
  @pace = F64(ticks_per_second) * if @is_slow { 0.5 } else { 1.0 }
  sound.play_call()
  begin_screen()
}

pub fn freeze() {
  fresh = @round.press() else return
  keepsake = progress.record(take fresh)
  preferences.save_again()
  if @client is :citizen(errand) and progress.ledger.best(errand) == keepsake { @delivery = errand }
  sound.play_verdict(keepsake.verdict)
  begin_screen()
}

pub fn answer(solid: Solid) {
  if not @round.answer(solid) { return }
  if @round.trial is some(trial) and trial.is_finished() { bests.record_trial(trial) }
  begin_screen()
}

pub fn advance(seconds: F64) {
  @seconds += seconds
  viewpoint.advance(seconds)
  if @screen == :watching { run_pass(seconds) }
  if @screen == :reveal { timeline.advance(@request, seconds) }
  if @round.shows_solid() {
    viewpoint.follow(@round.pass_on_show().height_at(@tick_on_show))
  }
}

fn run_pass(seconds: F64) {
  @ticks_due += (@seconds_on_screen - lead_in).clamp(0.0, seconds) * @pace
  due = to_tick(@ticks_due)
  if due <= @attempt.tick { return }

  before = @round.counts_in_sight()
  @round.advance(due - @attempt.tick)
  ring_for_change(before, @round)
  if @screen != :watching { begin_screen() }
}

fn ring_for_change(before: Counts?, round: Round) {
  // No bell rings from the fog's fall, not even as the pass ends.
  claim if round.fog is some(fog) and round.attempt.tick >= fog.fall {
    sound.play_counts never called
  }

  if round.counts_in_sight() is some(counts) and before != counts { sound.play_counts(counts) }
}
