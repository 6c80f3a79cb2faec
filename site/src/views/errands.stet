// The list of the town's requests, with the stars that each has earned, and the travelers.
import icons { Icon }
import widgets/menus
import ../bests
import ../game
import ../known
import ../progress
import ../rules/client { Client }
import ../rules/errand { Errand }
import ../stores
import ../words { best_in_words, waiting_in_words }
import ./figures { Figure, StarRow }

pub view Errands() {
  live done = Errand.all.size - progress.ledger.open_errands().size
  live stars = Errand.all.sum(errand => Int(progress.ledger.stars(errand)))

  <section aria-label="The town's requests">
    <p class="score">
      <span>"{@done} of {Errand.all.size} delivered"</span>
      <span>"{@stars} of {3 * Errand.all.size} stars"</span>
    </p>
    <div class="errands">
      for errand in Errand.all {
        earned = progress.ledger.stars(errand)
        <button
          class="plain"
          class.done={earned > 0}
          data-tip={errand.thing}
          aria-label="{errand.thing}, {earned.with_noun("star", "stars")}"
          aria-pressed={game.client == :citizen(errand)}
          on.click={game.choose(:citizen(errand))}
        >
          <Figure slice={known.commission_from(:citizen(errand)).request.wanted}/>
          <StarRow stars={earned}/>
        </button>
      }
    </div>
    if @done == Errand.all.size {
      <p class="finished">"Every yard is furnished, and word of the town has spread."</p>
    }
    if stores.reading != :unavailable {
      <Travelers/>
      <TrialGate/>
    }
  </section>
}

view Travelers() {
  live is_new = game.client is :traveler(number) and progress.ledger.is_new(number)

  <button
    class="plain travelers"
    class.chosen={@is_new}
    aria-label="Meet a new traveler"
    disabled={stores.reading != :complete}
    on.click={game.choose_new_traveler()}
  >
    <Icon name={icons.signpost}/>
    <span>
      <strong>"Meet a new traveler"</strong><small>"Each brings a pass you've never seen"</small>
    </span>
    <small class="served">
      "{progress.ledger.travelers_served().size} served"
      if progress.is_counting { ", still counting" }
    </small>
  </button>
  <Waiting/>
}

// They're in a menu, so that any number of them take one row of the panel.
view Waiting() {
  live numbers = progress.travelers_waiting

  <menus.Menu
    class="plain travelers waiting"
    class.chosen={game.client is :traveler(number) and @numbers.has(number)}
    disabled={@numbers.is_empty()}
    popup_label="Waiting travelers"
    popup_class="waiting-list"
  >
    view label() {
      <Icon name={icons.hourglass}/>
      <span>{waiting_in_words(@numbers.size, progress.is_counting)}</span>
      if not @numbers.is_empty() { <Icon name={icons.chevron_down}/> }
    }
    for number in @numbers {
      client = Client.traveler(number)
      <menus.RadioItem checked={game.client == client} on.click={game.choose(client)}>
        <strong>{client.title()}</strong>
        <span>{known.things.get(client) else "…"}</span>
      </menus.RadioItem>
    }
  </menus.Menu>
}

view TrialGate() {
  <button
    class="plain travelers"
    aria-label="The trial by fog"
    disabled={stores.reading != :complete}
    on.click={game.begin_trial()}
  >
    <Icon name={icons.cloud_fog}/>
    <span>
      <strong>"The trial by fog"</strong><small>"Freeze five visitors unseen, and name them"</small>
    </span>
  </button>
  <dl class="bests">
    <div>
      <dt>"Best at full speed"</dt>
      <dd>{best_in_words(bests.at_full_speed, stores.reading)}</dd>
    </div>
    <div>
      <dt>"Best at half speed"</dt>
      <dd>{best_in_words(bests.at_half_speed, stores.reading)}</dd>
    </div>
  </dl>
}
