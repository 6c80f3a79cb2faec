// The request on show, and the button that calls its visitor. The town and the trial share them.
import ../game
import ../words { counts_in_words }
import ./figures { Figure }
import ./speech { Speech }

pub view RequestCard() {
  <section class="note request" aria-label="Request">
    <div class="sketch"><Figure slice={game.request.wanted}/></div>
    <hgroup>
      <h2>{game.round.commission.thing()}</h2>
      <p class="wanted">{counts_in_words(game.request.wanted.counts())}</p>
    </hgroup>
    <Speech words={game.client.plea()}/>
  </section>
}

pub view Call() {
  <div class="actions">
    <button class="primary" autofocus on.click={game.start()}>"Call the visitor"</button>
  </div>
}
