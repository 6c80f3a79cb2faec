// Finds the traveler for each round of a trial.
import ./background
import ./game
import ./known
import ./progress
import ./rules/candidate { next_in_line }
import ./stores

task find_traveler {
  run while game.screen == :seeking and stores.reading == :complete

  last = game.trial?.last_traveler() else panic("only a trial seeks a traveler")

  // Another tab may meet a traveler during their audition, so the line is looked at again after it.
  loop {
    number = next_in_line(last, progress.ledger.met, known.passed_over)
    if known.candidate is some(candidate) and candidate.number == number {
      game.brief(candidate)
      return
    }

    await background.finish(:audition(number))
  }
}

// While a request is being read, its traveler may be met too, or the storage may fail.
task give_way {
  run while game.screen == :briefing
    and game.client is :traveler(number)
    and not progress.ledger.is_new(number)

  game.move_on()
}
