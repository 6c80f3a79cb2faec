// The list of the town's requests, with the stars that each has earned.
import icons { Icon }
import ../game
import ../progress
import ../rules/errand { Errand }
import ./figures { Figure, StarRow }

pub view Errands() {
  live done = Errand.all.size - progress.ledger.waiting().size
  live stars = Errand.all.sum(errand => Int(progress.ledger.stars(errand)))

  <section aria-label="The town's requests">
    <p class="score">
      <span>"{@done} of {Errand.all.size} delivered"</span>
      <span>"{@stars} of {3 * Errand.all.size} stars"</span>
    </p>
    <div class="errands">
      for errand in Errand.all {
        earned = progress.ledger.stars(errand)
        <button
          class="plain"
          class.done={earned > 0}
          data-tip={errand.thing}
          aria-label="{errand.thing}, {earned.with_noun("star", "stars")}"
          aria-pressed={game.client == :citizen(errand)}
          on.click={game.choose(:citizen(errand))}
        >
          <Figure slice={progress.commission_from(:citizen(errand)).request.wanted}/>
          <StarRow stars={earned}/>
        </button>
      }
    </div>
    if @done == Errand.all.size {
      <p class="finished">"Every yard is furnished, and word of the town has spread."</p>
    }
    <Travelers/>
  </section>
}

view Travelers() {
  <button
    class="plain travelers"
    class.chosen={game.client is :traveler(_)}
    aria-label="Meet a new traveler"
    on.click={await game.choose_new_traveler()}
  >
    <Icon name={icons.signpost}/>
    <span>
      <strong>"Meet a new traveler"</strong><small>"Each brings a pass you've never seen"</small>
    </span>
    <small class="served">"{progress.ledger.travelers_served().size} served"</small>
  </button>
}
