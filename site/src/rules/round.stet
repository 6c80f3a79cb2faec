// Where the game is in its round, from the town, to watching the square, to the reveal. The
// handlers keep to these rules as long as they call its methods, and don't make a new Round.
import ./attempt { Attempt }
import ./commission { Commission }
import ./keepsake { Keepsake }
import ./pass { Pass, last_tick }
import ./welcome { welcome_pass }

pub type Screen = welcome | town | watching | reveal

pub type Round {
  pub readonly screen: Screen,
  pub readonly commission: Commission,
  pub readonly attempt: Attempt,
  opening: Frozen<Pass>,
}
  // The welcome screen's pass is kept, since its solid is slow to model.
  claim identical(@opening, Frozen.of(welcome_pass()))
  claim identical(@attempt.request, @commission.request)
  // The reveal comes when the attempt ends, and never before.
  claim (@screen == :reveal) == (@attempt.outcome != :undecided)
  // Once the visitor has been called, the only way on is forward through its pass to the reveal.
  claim every method {
    if old @screen == :watching {
      @screen is :watching | :reveal
        and identical(@commission, old @commission)
        and @attempt.tick >= old @attempt.tick
    }
  }

// The slice that a press has just kept. Only a press makes one, and it can't be copied or dropped.
pub unique type FreshSlice { pub readonly keepsake: Keepsake } must finish

pub fn FreshSlice.hand_in(take self) -> Keepsake {
  claim result == @keepsake

  FreshSlice { keepsake } = take self
  keepsake
}

// On the welcome screen, nothing of the commission is shown.
pub fn Round.new(commission: Commission) -> Round {
  opening = Frozen.of(welcome_pass())
  Round { screen: :welcome, commission, attempt: Attempt(commission.request), opening }
}

// While the player is guessing, nothing outside the plane is shown.
pub fn Round.shows_solid(self) -> Bool {
  claim result == (@screen == :welcome or @attempt.outcome != :undecided)

  @screen is :welcome | :reveal
}

pub fn Round.pass_on_show(self) -> read Pass {
  claim identical(result, if @screen == :welcome { welcome_pass() } else { @attempt.request.pass })

  if @screen == :welcome { @opening } else { @attempt.request.pass }
}

pub fn Round.choose(edit self, commission: Commission) {
  claim if old @screen != :watching { @screen == :town and identical(@commission, commission) }

  if @screen == :watching { return }
  self = Round { ..self, screen: :town, commission, attempt: Attempt(commission.request) }
}

pub fn Round.start(edit self) {
  claim @screen == :watching and identical(@commission, old @commission)
  claim if old @screen != :watching { @attempt.tick == 0 }

  if @screen == :watching { return }
  @attempt = Attempt(@commission.request)
  @screen = :watching
}

pub fn Round.advance(edit self, ticks: Size) {
  claim if old @screen != :watching { identical(self, old self) }
  claim if old @screen == :watching {
    @attempt.tick == min(old @attempt.tick + ticks, last_tick)
      and (@screen == :reveal) == (@attempt.tick == last_tick)
  }

  if @screen != :watching { return }
  @attempt.advance(ticks)
  if @attempt.is_over() { @screen = :reveal }
}

pub fn Round.press(edit self) -> FreshSlice? {
  claim (result is not none) == (old @screen == :watching and not old @attempt.slice.is_empty())
  claim if result is none { identical(self, old self) }

  // What's kept cuts again to the very slice that was in the square, and has the verdict on show.
  claim if result is some(fresh) {
    kept = fresh.keepsake
    kept.client == @commission.client
      and identical(kept.client.request().pass.slice_at(kept.tick), old @attempt.slice)
      and kept.tick == old @attempt.tick
      and @attempt.outcome == :kept(kept.verdict)
      and identical(@attempt.slice, old @attempt.slice)
      and @screen == :reveal
  }

  if @screen != :watching or @attempt.keep() is none { return none }
  @screen = :reveal
  FreshSlice { keepsake: Keepsake(@commission, @attempt.tick) }
}
