// The list of the town's requests, with the stars that each has earned.
import ../game
import ../progress
import ../rules/errand { Errand }
import ./figures { Figure, StarRow }

pub view Errands() {
  live done = Errand.all.size - progress.ledger.waiting().size
  live stars = Errand.all.sum(errand => Int(progress.ledger.stars(errand)))

  <section aria-label="The town's requests">
    <p class="score">
      <span>"{@done} of {Errand.all.size} delivered"</span>
      <span>"{@stars} of {3 * Errand.all.size} stars"</span>
    </p>
    <div class="errands">
      for errand in Errand.all {
        earned = progress.ledger.stars(errand)
        <button
          class="plain"
          class.done={earned > 0}
          title={errand.thing}
          aria-label="{errand.thing}, {earned.with_noun("star", "stars")}"
          aria-pressed={errand == game.errand}
          on.click={game.choose(errand)}
        >
          <Figure slice={progress.request_for(errand).wanted}/>
          <StarRow stars={earned}/>
        </button>
      }
    </div>
  </section>
}
