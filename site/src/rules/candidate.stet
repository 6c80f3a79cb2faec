// Which travelers suit the trial. The fog needs room to fall before the first slice that they'd
// accept, and finding that slice means judging the pass a tick at a time.
import ./client { TravelerNumber }
import ./commission { Commission }
import ./pass { Tick, last_tick }
import ./request { Request }

const earliest_acceptance = 160

spec fn accepts(request: Request, tick: Tick) -> Bool { request.verdict_at(tick).is_accepted() }

// Nobody is passed over but for accepting too early, or for accepting nothing at all.
spec fn is_unsuitable(request: Request) -> Bool {
  (any tick: Tick { tick < 160 and accepts(request, tick) })
    or every tick: Tick { not accepts(request, tick) }
}

pub type Candidate {
  pub readonly number: TravelerNumber,
  pub readonly commission: Commission,
  pub readonly first_accepted: Tick,
}
  claim @commission.client == :traveler(@number)
  claim @first_accepted >= 160 and accepts(@commission.request, @first_accepted)
  claim every tick: Tick {
    tick >= @first_accepted or not accepts(@commission.request, tick)
  }

pub type Suitability = suits(Candidate) | passed_over

// A look through a traveler's pass, which can be put down between one tick and the next.
pub type Audition { number: TravelerNumber, commission: Commission, tick: Tick }
  claim @commission.client == :traveler(@number)
  claim every tick: Tick { tick >= @tick or not accepts(@commission.request, tick) }

pub fn Audition.new(number: TravelerNumber) -> Audition {
  claim result.number == number

  Audition { number, commission: Commission(:traveler(number)), tick: 0 }
}

// Judges one more tick, and says whether the traveler suits once that's known.
pub fn Audition.step(edit self) -> Suitability? {
  claim @number == old @number and identical(@commission, old @commission)
  claim if result is some(:suits(candidate)) { candidate.number == @number }
  claim if result is some(:passed_over) { is_unsuitable(@commission.request) }

  // Those who are passed over stay new, and so are heard again on each visit. This one look settles
  // most of them.
  likeliest = min(@commission.request.tick, earliest_acceptance - 1)
  if @tick == 0 and @commission.request.verdict_at(likeliest).is_accepted() { return :passed_over }

  if @commission.request.verdict_at(@tick).is_accepted() {
    if @tick < earliest_acceptance { return :passed_over }
    return :suits(Candidate { number: @number, commission: @commission, first_accepted: @tick })
  }

  if @tick == last_tick { return :passed_over }
  @tick += 1
  none
}

pub fn audition(number: TravelerNumber) -> Suitability {
  claim if result is :suits(candidate) { candidate.number == number }
  claim if result is :passed_over { is_unsuitable(Commission(:traveler(number)).request) }

  var looking = Audition(number)
  loop {
    if looking.step() is some(suitability) { return suitability }
  }
}

// The lowest-numbered traveler after `last` who's still worth an audition.
pub fn next_in_line(
  last: Size,
  met: Set<TravelerNumber>,
  passed_over: Set<TravelerNumber>,
) -> TravelerNumber {
  claim result > last and not met.has(result) and not passed_over.has(result)
  claim every number: TravelerNumber {
    if last < number < result { met.has(number) or passed_over.has(number) }
  }

  var next: TravelerNumber = last + 1
  while met.has(next) or passed_over.has(next) { next += 1 }
  next
}
