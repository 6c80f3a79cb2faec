// The panel before and during a pass.
import ../game
import ../preferences
import ../stores
import ../words { counts_in_words }
import ./errands { Errands }
import ./figures { Figure, Portrait }
import ./options { Options }
import ./warning { Unopened }

pub view Welcome() {
  <section class="welcome">
    <p class="lead">
      "The citizens of this flat town have never seen a solid thing. When one falls through their square, they see only an outline that appears, changes and is gone."
    </p>
    <ol>
      <li>
        <strong>"Take a request. "</strong>"Someone needs a table, a pair of wheels or a sheep pen."
      </li>
      <li>
        <strong>"Watch the outline, "</strong>
        "and freeze it when it's right. Its pieces and holes must match exactly."
      </li>
      <li><strong>"Then step outside, "</strong>"and see what it really was."</li>
    </ol>
  </section>
  <div class="actions">
    <button class="primary" autofocus on.click={game.enter_town()}>"Enter the town"</button>
  </div>
}

pub view Briefing() {
  if stores.reading == :unavailable { <Unopened/> }
  <RequestCard/>
  <Call/>
  <Errands/>
  <Options/>
}

pub view Call() {
  <div class="actions">
    <button class="primary" autofocus on.click={game.start()}>"Call the visitor"</button>
  </div>
}

pub view Watching() {
  // A pointer presses as it goes down, so its click mustn't press again. A screen reader may only
  // click.
  var has_gone_down = false

  <RequestCard/>
  <div class="actions">
    <button
      id="freeze"
      class="primary freeze"
      autofocus
      on.pointerdown={
        if event.button != 0 { return }
        @has_gone_down = true
        game.freeze()
      }
      on.click={
        if not @has_gone_down { game.freeze() }
        @has_gone_down = false
      }
    >
      "Freeze"
    </button>
  </div>
  <p class="hint">
    if game.trial is not none {
      "The visitor goes on in the fog, so judge the moment. "
      if preferences.chosen.shows_chalk {
        "Before the fog, green means the right pieces and holes. "
      }
    } else if preferences.chosen.shows_chalk {
      "Wait until the visitor fills the chalk outline. Green means the right pieces and holes. "
    }
    "You get one press: this button, Space, or a tap on the town."
  </p>
}

pub view RequestCard() {
  <section class="note request" aria-label="Request">
    <div class="sketch"><Figure slice={game.request.wanted}/></div>
    <hgroup>
      <h2>{game.round.commission.thing()}</h2>
      <p class="wanted">{counts_in_words(game.request.wanted.counts())}</p>
    </hgroup>
    <Speech words={game.client.plea()}/>
  </section>
}

pub view Speech(words: Str) {
  <figure class="speech">
    <Portrait sides={game.client.sides()}/>
    <blockquote>"“{words}”"</blockquote>
    <figcaption>{game.client.title()}</figcaption>
  </figure>
}
