// Finds the traveler for each round of a trial.
import ./game
import ./judges
import ./progress
import ./rules/candidate { Audition, Candidate, Finding, next_in_line }
import ./rules/client { TravelerNumber }

var passed_over = Set<TravelerNumber>()
var latest: Candidate? = none

task find_traveler {
  run while game.screen == :seeking and progress.ledger.is_complete

  last = game.trial?.last_traveler() else panic("only a trial seeks a traveler")

  // Another tab may meet a traveler during their audition, so the line is looked at again after it.
  loop {
    number = next_in_line(last, progress.ledger.met, @passed_over)
    if @latest is some(candidate) and candidate.number == number {
      game.brief(candidate)
      return
    }

    if await judges.audition(number) { continue }
    add_finding(number, await audition_slowly(number))
  }
}

pub fn add_finding(number: TravelerNumber, finding: Finding) {
  match finding {
    :passed_over => @passed_over.add(number)
    :suits(candidate) => @latest = candidate
  }
}

// With no worker the page does the work itself, a little in each frame.
fn audition_slowly(number: TravelerNumber) -> Finding {
  await sleep(200ms)
  var audition = Audition(number)
  loop {
    _ = await Window.next_frame()
    for _ in 0..3 {
      if audition.step() is some(finding) { return finding }
    }
  }
}

// While a request is being read, its traveler may be met too, or the storage may fail.
task give_way {
  run while game.screen == :briefing
    and game.client is :traveler(number)
    and not progress.ledger.is_new(number)

  game.move_on()
}
