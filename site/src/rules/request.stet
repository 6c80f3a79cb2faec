// What a citizen asks for. The only way to make a request is to take a slice from its own pass, so
// nobody can ask for something that never comes.
import ./pass { Pass, Tick }
import ./slice { Slice }
import ./verdict { Verdict, judge }

pub type Request { pub readonly pass: Pass, pub readonly tick: Tick, pub readonly wanted: Slice }
  claim identical(@wanted, @pass.slice_at(@tick))

pub fn Request.new(take pass: Pass, tick: Tick) -> Request {
  wanted = pass.slice_at(tick)
  Request { pass, tick, wanted }
}

// What a press at this tick earns.
pub fn Request.verdict_at(self, tick: Tick) -> Verdict {
  // There's a moment when its pieces and holes are right. That there's anything to freeze then is
  // only tested.
  claim if tick == @tick { result is :scored(_) }

  judge(@pass.slice_at(tick), @wanted)
}
