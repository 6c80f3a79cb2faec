// The record of every slice that a press has kept. Nothing is ever taken out of it.
import json { Json }
import ./client { Client, TravelerNumber }
import ./errand { Errand }
import ./pass { Tick }
import ./verdict { Stars, Verdict }

// A pass is always the same, so its tick is enough to cut the slice again.
pub data Keepsake { client: Client, tick: Tick, verdict: Verdict }
pub Keepsake is Json

pub type Ledger { pub readonly keepsakes: List<Keepsake> = [] }

pub fn Ledger.new(take keepsakes: List<Keepsake> = []) -> Ledger { Ledger { keepsakes } }

pub fn Ledger.add(edit self, keepsake: Keepsake) {
  claim @keepsakes == old @keepsakes + [keepsake]

  // A worse try never costs the player a star.
  claim every errand: Errand { @stars(errand) >= old @stars(errand) }

  @keepsakes.push(keepsake)
}

// The slice that the citizen uses, which is the closest of those that were accepted.
pub fn Ledger.best(self, errand: Errand) -> Keepsake? {
  claim if result is some(best) {
    @keepsakes.has(best) and best.client == :citizen(errand) and best.verdict.is_accepted()
  }

  claim every other in @keepsakes {
    if other.client == :citizen(errand) and other.verdict.is_accepted() {
      result is some(best) and closeness(best) >= closeness(other)
    }
  }

  @keepsakes
    .filter(kept => kept.client == :citizen(errand) and kept.verdict.is_accepted())
    .max_by(closeness)
}

fn closeness(keepsake: Keepsake) -> Int {
  if keepsake.verdict is :scored(likeness) { likeness } else { -1 }
}

pub fn Ledger.stars(self, errand: Errand) -> Stars {
  if @best(errand) is some(best) { best.verdict.stars() } else { 0 }
}

// The errands that still wait for a slice, in order.
pub fn Ledger.waiting(self) -> List<Errand> { Errand.all.filter(errand => @stars(errand) == 0) }

// The next one after this that's still waiting, going round to the start if need be.
fn Ledger.waiting_after(self, errand: Errand) -> Errand? {
  others = @waiting().filter(other => other != errand)
  others.first_where(other => Int(other) > Int(errand)) else others.first()
}

// The numbers of the travelers who have accepted a slice.
pub fn Ledger.travelers_served(self) -> Set<Int> {
  var served = Set<Int>()
  for kept in @keepsakes {
    if kept.client is :traveler(number) and kept.verdict.is_accepted() { served.add(number) }
  }

  served
}

// Who comes after this client. The citizens go first, and then there are always travelers.
pub fn Ledger.next_after(self, client: Client) -> Client {
  match client {
    :citizen(errand) => if @waiting_after(errand) is some(next) {
      :citizen(next)
    } else {
      @traveler_after(0)
    }
    :traveler(number) => @traveler_after(number)
  }
}

// The first traveler after this one for whom no slice has been kept.
pub fn Ledger.traveler_after(self, number: Int) -> Client {
  var next = number + 1
  while @keepsakes.any(kept => kept.client is :traveler(met) and met == next) { next += 1 }
  :traveler(TravelerNumber.of(next) else 1)
}
