// Where the game is in its round, from the town, to watching the square, to the reveal. The
// handlers keep to these rules as long as they call its methods, and don't make a new Round.
import ../solids/solid { Solid }
import ./attempt { Attempt }
import ./candidate { Candidate }
import ./commission { Commission }
import ./fog { Fog }
import ./keepsake { Keepsake }
import ./ledger { Ledger }
import ./pass { Pass, last_tick }
import ./slice { Counts }
import ./trial { Mark, Trial }
import ./welcome { welcome_pass }

// A trial has `seeking` and `briefing` in place of the town, while a traveler is found and heard,
// `naming` before each reveal, and `summary` after the last.
pub type Screen = welcome | town | seeking | briefing | watching | naming | reveal | summary

pub type Round {
  pub readonly screen: Screen,
  pub readonly commission: Commission,
  pub readonly attempt: Attempt,
  pub readonly trial: Trial? = none,
  pub readonly fog: Fog? = none,
  opening: Frozen<Pass>,
}
  // The welcome screen's pass is kept, since its solid is slow to model.
  claim identical(@opening, Frozen.of(welcome_pass()))
  claim identical(@attempt.request, @commission.request)
  // The reveal, or a trial's question, comes when the attempt ends, and never before.
  claim (@screen is :naming | :reveal) == (@attempt.outcome != :undecided)
  claim if @screen is :welcome | :town { @trial is none }
  claim if @screen is :seeking | :briefing | :naming {
    @trial is some(trial) and not trial.is_finished()
  }
  claim if @screen == :summary { @trial is some(trial) and trial.is_finished() }
  // A trial's solid is revealed if and only if its round has been answered.
  claim if @trial is some(trial) and @screen is not :seeking | :summary {
    @commission.client is :traveler(number)
      and if @screen == :reveal {
        trial.marks.last() is some(mark)
          and mark.traveler == number
          and identical(mark.attempt, @attempt)
      } else {
        not trial.is_finished() and number > trial.last_traveler()
      }
  }
  // Every round of a trial has its fog, and no other pass has any.
  claim (@fog is not none) == (@trial is not none and @screen is not :seeking | :summary)
  // Once the visitor has been called, the only way on is forward through its pass to the reveal.
  claim every method {
    if old @screen is :watching | :naming {
      @screen is :watching | :naming | :reveal
        and (@trial is none) == (old @trial is none)
        and identical(@commission, old @commission)
        and @fog == old @fog
        and @attempt.tick >= old @attempt.tick
        and if old @screen == :naming { identical(@attempt, old @attempt) }
    }
  }
  // A trial's speed is fixed, and an answer can't be taken back.
  claim every method {
    if old @trial is some(before) and @trial is some(after) {
      after.is_slow == before.is_slow
        and after.marks.size >= before.marks.size
        and every i, mark in before.marks { identical(after.marks[i], mark) }
    }
  }

// The slice that a press has just kept. Only a press makes one, and it can't be copied or dropped.
pub unique type FreshSlice { pub readonly keepsake: Keepsake } must finish

pub fn FreshSlice.hand_in(take self) -> Keepsake {
  claim result == @keepsake

  FreshSlice { keepsake } = take self
  keepsake
}

// On the welcome screen, nothing of the commission is shown.
pub fn Round.new(commission: Commission) -> Round {
  opening = Frozen.of(welcome_pass())
  Round { screen: :welcome, commission, attempt: Attempt(commission.request), opening }
}

// While the player is guessing, nothing outside the plane is shown.
pub fn Round.shows_solid(self) -> Bool {
  spec has_ended = @attempt.outcome != :undecided
  claim if @trial is some(trial) {
    result == (has_ended and @commission.client.number() == trial.marks.last()?.traveler)
  } else {
    result == (@screen == :welcome or has_ended)
  }

  @screen is :welcome | :reveal
}

// From the call until the reveal, there's no way out, and nothing else to look at.
pub fn Round.is_committed(self) -> Bool { @screen is :watching | :naming }

pub fn Round.is_fogged(self) -> Bool {
  claim result == (@screen == :watching and @fog is some(fog) and @attempt.tick >= fog.fall)

  @screen == :watching and @fog is some(fog) and fog.hides(@attempt.tick)
}

// What may be shown, spoken or rung of a pass that's running.
pub fn Round.counts_in_sight(self) -> Counts? {
  claim (result is none) == (@fog is some(fog) and @attempt.tick >= fog.fall)
  claim if result is some(counts) { counts == @attempt.slice.counts() }

  if @fog is some(fog) and fog.hides(@attempt.tick) { none } else { @attempt.slice.counts() }
}

// Whether the chalk in the square is lit, for a player who has it on.
pub fn Round.lights_chalk(self) -> Bool {
  spec wanted = @commission.request.wanted
  claim result
    == (@screen == :watching
      and not @is_fogged()
      and not @attempt.slice.is_empty()
      and @attempt.slice.counts().pieces == wanted.counts().pieces
      and @attempt.slice.counts().holes == wanted.counts().holes)

  // It never invites a press that would be refused for its pieces or holes.
  claim if @commission.request.verdict_at(@attempt.tick) returns verdict {
    if verdict == :miscounted { not result }
  }

  // It tells nothing of a slice that the fog hides.
  claim if @fog is some(fog) and @attempt.tick >= fog.fall { not result }

  @screen == :watching
    and not @attempt.slice.is_empty()
    and @counts_in_sight() == @commission.request.wanted.counts()
}

pub fn Round.pass_on_show(self) -> read Pass {
  claim identical(result, if @screen == :welcome { welcome_pass() } else { @attempt.request.pass })

  if @screen == :welcome { @opening } else { @attempt.request.pass }
}

pub fn Round.choose(edit self, commission: Commission) {
  claim if old @screen != :watching and old @trial is none {
    @screen == :town and identical(@commission, commission)
  } else {
    identical(self, old self)
  }

  if @screen == :watching or @trial is not none { return }
  self = Round { ..self, screen: :town, commission, attempt: Attempt(commission.request) }
}

pub fn Round.begin_trial(edit self, is_slow: Bool) {
  claim if old @screen == :town {
    @screen == :seeking and identical(@trial, some(Trial(is_slow)))
  } else {
    identical(self, old self)
  }

  if @screen != :town { return }
  self = Round { ..self, screen: :seeking, trial: Trial(is_slow) }
}

// Gives the trial's next round its traveler.
pub fn Round.offer(edit self, candidate: Candidate) {
  claim if old @screen == :seeking
      and old @trial is some(trial)
      and candidate.number > trial.last_traveler() {
    @screen == :briefing
      and identical(@commission, candidate.commission)
      and @fog == Fog(candidate, trial.next_round())
  } else {
    identical(self, old self)
  }

  if @screen != :seeking { return }
  trial = @trial else panic("only a trial seeks a traveler")
  if candidate.number <= trial.last_traveler() { return }
  commission = candidate.commission
  fog = Fog(candidate, trial.next_round())
  self = Round { ..self, screen: :briefing, commission, attempt: Attempt(commission.request), fog }
}

// Moves on from a trial's reveal, or lets go of a traveler whose visitor hasn't been called.
pub fn Round.move_on(edit self) {
  claim identical(@trial, old @trial)
  claim if old @screen is :briefing | :reveal and @trial is some(trial) {
    @screen == if trial.is_finished() { Screen.summary } else { Screen.seeking }
  } else {
    identical(self, old self)
  }

  trial = @trial else return
  if @screen is not :briefing | :reveal { return }
  screen: Screen = if trial.is_finished() { :summary } else { :seeking }
  self = Round { ..self, screen, attempt: Attempt(@commission.request), fog: none }
}

pub fn Round.leave_trial(edit self) {
  claim if old @screen is :watching | :naming {
    identical(self, old self)
  } else {
    @screen == :town
  }

  if @is_committed() { return }
  attempt = Attempt(@commission.request)
  self = Round { ..self, screen: :town, attempt, trial: none, fog: none }
}

// Returns whether the visitor was called.
pub fn Round.start(edit self, ledger: Ledger) -> Bool {
  claim if old @trial is none { result == (old @screen != :watching) }

  // A trial has one try at each pass, and only at one that has never been seen.
  claim if old @trial is not none {
    result
      == (old @screen == :briefing
        and @commission.client is :traveler(number)
        and ledger.reading == :complete
        and not ledger.met.has(number))
  }

  claim identical(@commission, old @commission)
  claim if result { @screen == :watching and @attempt.tick == 0 } else { identical(self, old self) }

  is_new = @commission.client is :traveler(number) and ledger.is_new(number)
  may_call = if @trial is none { @screen != :watching } else { @screen == :briefing and is_new }
  if not may_call { return false }
  @attempt = Attempt(@commission.request)
  @screen = :watching
  true
}

pub fn Round.advance(edit self, ticks: Size) {
  claim if old @screen != :watching { identical(self, old self) }
  claim if old @screen == :watching {
    @attempt.tick == min(old @attempt.tick + ticks, last_tick)
      and @screen
        == if @attempt.tick == last_tick { screen_after_pass(old @trial) } else { Screen.watching }
  }

  if @screen != :watching { return }
  @attempt.advance(ticks)
  if @attempt.is_over() { @screen = screen_after_pass(@trial) }
}

fn screen_after_pass(trial: Trial?) -> Screen {
  claim if trial is none { result == :reveal } else { result == :naming }

  if trial is none { :reveal } else { :naming }
}

pub fn Round.press(edit self) -> FreshSlice? {
  claim (result is not none) == (old @screen == :watching and not old @attempt.slice.is_empty())
  claim if result is none { identical(self, old self) }

  // What's kept cuts again to the very slice that was in the square, and has the verdict on show.
  claim if result is some(fresh) {
    kept = fresh.keepsake
    kept.client == @commission.client
      and identical(kept.client.request().pass.slice_at(kept.tick), old @attempt.slice)
      and kept.tick == old @attempt.tick
      and @attempt.outcome == :kept(kept.verdict)
      and identical(@attempt.slice, old @attempt.slice)
      and @screen == screen_after_pass(old @trial)
  }

  if @screen != :watching or @attempt.keep() is none { return none }
  @screen = screen_after_pass(@trial)
  FreshSlice { keepsake: Keepsake(@commission, @attempt.tick) }
}

// Returns whether the question was open.
pub fn Round.answer(edit self, solid: Solid) -> Bool {
  claim result == (old @screen == :naming)
  claim if not result { identical(self, old self) }
  claim if result {
    @screen == :reveal
      and old @trial is some(before)
      and @trial is some(after)
      and after.marks.size == before.marks.size + 1
      and after.marks.last()?.answer == solid
  }

  if @screen != :naming { return false }
  var trial = @trial else panic("only a trial asks")
  trial.add(Mark(@commission, @attempt, solid))
  self = Round { ..self, screen: :reveal, trial }
  true
}
