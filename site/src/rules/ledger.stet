// What the town makes of every slice that a press has kept, and every traveler who's been met.
import ./client { Client, TravelerNumber }
import ./errand { Errand }
import ./keepsake { Judgments, Keepsake, Press }
import ./reading { Reading }
import ./verdict { Stars }

// A press that's `unjudged` earns nothing yet. Until the `reading` of the storage is complete,
// anyone may have been met.
pub type Ledger {
  pub readonly keepsakes: List<Keepsake> = [],
  pub readonly unjudged: List<Press> = [],
  pub readonly met: Set<TravelerNumber> = Set(),
  pub readonly reading: Reading,
}

pub fn Ledger.new(
  presses: [Press],
  judgments: Judgments,
  called: [TravelerNumber],
  reading: Reading,
) -> Ledger {
  claim result.reading == reading

  // No press is left out, and none is made up.
  claim result.keepsakes.size + result.unjudged.size == presses.size
  claim every press in presses {
    if judgments.find(press) is some(kept) {
      result.keepsakes.has(kept)
    } else {
      result.unjudged.has(press)
    }
  }

  claim every kept in result.keepsakes { presses.has(kept.press()) }

  // A traveler has been met if their visitor was called, or if a slice was kept for them.
  claim every number: TravelerNumber {
    result.met.has(number)
      == (called.has(number) or any press in presses { press.client == :traveler(number) })
  }

  var ledger = Ledger {
    met: Set.of(called + presses.filter_map(press => press.client.number())),
    reading,
  }

  for press in presses {
    if judgments.find(press) is some(kept) { ledger.add(kept) } else { ledger.unjudged.push(press) }
  }

  ledger
}

fn Ledger.add(edit self, keepsake: Keepsake) {
  claim @keepsakes == old @keepsakes + [keepsake]

  // A worse try never costs the player a star.
  claim every errand: Errand { @stars(errand) >= old @stars(errand) }

  @keepsakes.push(keepsake)
}

// The slice that the citizen uses, which is the closest of those that were accepted.
pub fn Ledger.best(self, errand: Errand) -> Keepsake? {
  claim if result is some(best) {
    @keepsakes.has(best) and best.client == :citizen(errand) and best.verdict.is_accepted()
  }

  claim every other in @keepsakes {
    if other.client == :citizen(errand) and other.verdict.is_accepted() {
      result is some(best)
        and best.verdict is :scored(most)
        and other.verdict is :scored(likeness)
        and most >= likeness
    }
  }

  @keepsakes
    .filter(kept => kept.client == :citizen(errand) and kept.verdict.is_accepted())
    .max_by(kept => kept.verdict.closeness())
}

pub fn Ledger.stars(self, errand: Errand) -> Stars {
  // An errand has the most stars that any one of its own slices has earned.
  claim every kept in @keepsakes {
    if kept.client == :citizen(errand) { kept.verdict.stars() <= result }
  }

  claim result == 0 or any kept in @keepsakes {
    kept.client == :citizen(errand) and kept.verdict.stars() == result
  }

  if @best(errand) is some(best) { best.verdict.stars() } else { 0 }
}

// The ledger is made afresh after each save, and one with more slices never has fewer stars.
pub proof fn stars_are_never_lost(earlier: Ledger, later: Ledger, errand: Errand) {
  require every kept in earlier.keepsakes { later.keepsakes.has(kept) }
  claim later.stars(errand) >= earlier.stars(errand)
}

// The errands that have no accepted slice yet, in order.
pub fn Ledger.open_errands(self) -> List<Errand> {
  Errand.all.filter(errand => @stars(errand) == 0)
}

// The next one after this that's still open, going round to the start if need be.
fn Ledger.open_errand_after(self, errand: Errand) -> Errand? {
  others = @open_errands().filter(other => other != errand)
  others.first_where(other => Int(other) > Int(errand)) else others.first()
}

// The numbers of the travelers who have accepted a slice.
pub fn Ledger.travelers_served(self) -> Set<Int> {
  claim every kept in @keepsakes {
    if kept.client is :traveler(number) and kept.verdict.is_accepted() { result.has(number) }
  }

  claim every served in result {
    any kept in @keepsakes {
      kept.client is :traveler(number) and number == served and kept.verdict.is_accepted()
    }
  }

  var numbers = Set<Int>()
  for kept in @keepsakes {
    if kept.client is :traveler(number) and kept.verdict.is_accepted() { numbers.add(number) }
  }

  numbers
}

// Whether more travelers may turn out to have been served.
pub fn Ledger.is_counting(self) -> Bool {
  claim result == any press in @unjudged { press.client is :traveler(_) }

  @unjudged.any(press => press.client is :traveler(_))
}

// Those who've been met and not served, lowest first. One with an unjudged slice may be either.
pub fn Ledger.travelers_waiting(self) -> List<TravelerNumber> {
  claim every number: TravelerNumber {
    is_served = any kept in @keepsakes {
      kept.client == :traveler(number) and kept.verdict.is_accepted()
    }

    is_unjudged = any press in @unjudged { press.client == :traveler(number) }
    result.has(number) == (@met.has(number) and not is_served and not is_unjudged)
  }

  claim every i in 1..result.size { result[i - 1] < result[i] }

  served = @travelers_served()
  unjudged = Set.of(@unjudged.map(press => press.client))
  @met.keys()
    .filter(number => not served.has(number) and not unjudged.has(:traveler(number)))
    .sorted()
}

// Once the counting is over, nobody who's been met is out of reach unless they've been served.
pub proof fn no_traveler_is_lost(ledger: Ledger, number: TravelerNumber) {
  require ledger.met.has(number) and not ledger.is_counting()
  claim ledger.travelers_waiting().has(number) != ledger.travelers_served().has(number)
}

pub fn Ledger.is_new(self, number: TravelerNumber) -> Bool {
  @reading == :complete and not @met.has(number)
}

// Who's offered on entering the town.
pub fn Ledger.first_client(self) -> Client {
  claim if result is :traveler(number) { @reading == :complete and not @met.has(number) }

  if @open_errands().first() is some(errand) {
    :citizen(errand)
  } else {
    @new_traveler_or_citizen(after: 0)
  }
}

// Who comes after this client. The citizens go first, and then the travelers.
pub fn Ledger.next_after(self, client: Client) -> Client {
  claim if result is :traveler(number) { @reading == :complete and not @met.has(number) }

  match client {
    :citizen(errand) => if @open_errand_after(errand) is some(next) {
      :citizen(next)
    } else {
      @new_traveler_or_citizen(after: 0)
    }
    :traveler(number) => @new_traveler_or_citizen(after: number)
  }
}

// The first traveler after this one who hasn't been met. After the last comes the first again.
// While there's no telling who's been met, a citizen comes instead.
pub fn Ledger.new_traveler_or_citizen(self, after: Int) -> Client {
  claim (result is :traveler(_)) == (@reading == :complete)
  claim if result is :traveler(offered) { not @met.has(offered) }

  if @reading != :complete { return :citizen(@open_errands().first() else :rug) }
  var next: TravelerNumber = TravelerNumber.of(after + 1) else 1
  while @met.has(next) { next = TravelerNumber.of(next + 1) else 1 }
  :traveler(next)
}
