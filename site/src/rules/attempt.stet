// One try at a request. The pass runs until a press keeps a slice, or until the solid has gone.
import ./pass { Tick, last_tick }
import ./request { Request }
import ./slice { Slice }
import ./verdict { Verdict, judge }

pub type Outcome = undecided | missed | kept(Verdict)

pub type Attempt {
  pub readonly request: Frozen<Request>,
  pub readonly tick: Tick,
  pub readonly slice: Slice,
  pub readonly outcome: Outcome,
}
  // The slice on show, and so the one that's kept, is the pass's own at this tick.
  claim identical(@slice, @request.pass.slice_at(@tick))
  claim if @outcome is :kept(verdict) {
    not @slice.is_empty() and verdict == judge(@slice, @request.wanted)
  }
  claim if @outcome == :missed { @tick == last_tick }

pub fn Attempt.new(request: Frozen<Request>) -> Attempt {
  claim result.tick == 0 and result.outcome == :undecided

  Attempt { request, tick: 0, slice: request.pass.slice_at(0), outcome: :undecided }
}

pub fn Attempt.is_over(self) -> Bool { @outcome != :undecided }

pub fn Attempt.advance(edit self, ticks: Size) {
  claim if old @outcome != :undecided { identical(self, old self) }
  claim if old @outcome == :undecided {
    @tick == min(old @tick + ticks, last_tick)
      and @outcome == if @tick == last_tick { Outcome.missed } else { Outcome.undecided }
  }

  claim identical(@request, old @request)

  if @is_over() { return }
  @tick = min(@tick + ticks, last_tick)
  @slice = @request.pass.slice_at(@tick)
  if @tick == last_tick { @outcome = :missed }
}

// Keeps the slice that's on show, and returns its verdict. A press does nothing while the plane is
// empty, so a double click at the start doesn't waste the attempt.
pub fn Attempt.keep(edit self) -> Verdict? {
  claim (result is not none) == (old @outcome == :undecided and not old @slice.is_empty())
  claim if result is some(verdict) { @outcome == :kept(verdict) } else { @outcome == old @outcome }
  claim identical(self, Attempt { ..old self, outcome: @outcome })

  if @is_over() or @slice.is_empty() { return none }
  verdict = judge(@slice, @request.wanted)
  @outcome = :kept(verdict)
  verdict
}
