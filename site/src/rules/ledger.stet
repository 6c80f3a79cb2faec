// The record of every slice that a press has kept. Nothing is ever taken out of it.
import json { Json }
import ./errand { Errand }
import ./pass { Tick }
import ./verdict { Stars, Verdict }

// A pass is always the same, so its tick is enough to cut the slice again.
pub data Keepsake { errand: Errand, tick: Tick, verdict: Verdict }
pub Keepsake is Json

pub type Ledger { pub readonly keepsakes: List<Keepsake> = [] }
pub Ledger is Json

pub fn Ledger.new() -> Ledger { Ledger {} }

pub fn Ledger.add(edit self, keepsake: Keepsake) {
  claim @keepsakes == old @keepsakes + [keepsake]

  // A worse try never costs the player a star.
  claim every errand: Errand { @stars(errand) >= old @stars(errand) }

  @keepsakes.push(keepsake)
}

// The slice that the citizen uses, which is the closest of those that were accepted.
pub fn Ledger.best(self, errand: Errand) -> Keepsake? {
  claim if result is some(best) {
    @keepsakes.has(best) and best.errand == errand and best.verdict.is_accepted()
  }

  claim every other in @keepsakes {
    if other.errand == errand and other.verdict.is_accepted() {
      result is some(best) and closeness(best) >= closeness(other)
    }
  }

  @keepsakes.filter(kept => kept.errand == errand and kept.verdict.is_accepted()).max_by(closeness)
}

fn closeness(keepsake: Keepsake) -> Int {
  if keepsake.verdict is :scored(likeness) { likeness } else { -1 }
}

pub fn Ledger.stars(self, errand: Errand) -> Stars {
  if @best(errand) is some(best) { best.verdict.stars() } else { 0 }
}

// The errands that still wait for a slice, in order.
pub fn Ledger.waiting(self) -> List<Errand> { Errand.all.filter(errand => @stars(errand) == 0) }

// The next one after this that's still waiting, going round to the start if need be.
pub fn Ledger.waiting_after(self, errand: Errand) -> Errand? {
  others = @waiting().filter(other => other != errand)
  others.first_where(other => Int(other) > Int(errand)) else others.first()
}
