// Has the slices that came from the storage judged, between passes.
import ./background
import ./game
import ./known
import ./meetings
import ./progress
import ./rules/client { Client }
import ./rules/errand { Errand }
import ./rules/keepsake { Keepsake, Press }
import ./rules/records { favorite }
import ./rules/scorecard { favorites, presses_in }
import ./slices
import ./trials

// These are judged from the last. A trial has its own copy of each press, in case a slice is lost.
live unjudged = (
  presses_in(trials.cards) + progress.ledger.unjudged + presses_in(favorites(trials.cards))
).filter(press => known.judgments.find(press) is none)

// The yards' are needed at once. The rest are judged in the background, since a traveler's request
// alone takes several frames to work out: the best trials', and then the newest first. Then it
// finds what the other waiting travelers want.
task judge_saved {
  run while game.screen != :watching
  restart on progress.presses, meetings.called, trials.cards

  for errand in Errand.all {
    tick = favorite(slices.entries, errand) else continue
    if known.judgments.find(Press { client: :citizen(errand), tick }) is none {
      known.add_judgment(Keepsake(known.commission_from(:citizen(errand)), tick))
    }
  }

  loop {
    client = @unjudged.last()?.client else first_without_thing() else return
    ticks =
      Set.of(@unjudged.filter(press => press.client == client).map(press => press.tick)).keys()
    await background.finish(:judge(client, ticks))
  }
}

fn first_without_thing() -> Client? {
  waiting = progress.ledger.travelers_waiting()
  :traveler(try waiting.first_where(number => not known.things.has(:traveler(number))))
}
