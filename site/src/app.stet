import ./game
import ./stage { Stage }
import ./words { counts_in_words }

view Page() {
  <main class="game dark" on.keydown={press(event)}>
    <div class="panel">
      <h1>"A Visitor " <em>"in Slices"</em></h1>
      match game.screen {
        :welcome => <button autofocus on.click={game.choose(:rug)}>"Enter the town"</button>
        :town => {
          <h2>{game.errand.thing}</h2>
          <p class="wanted">{counts_in_words(game.attempt.request.wanted.counts())}</p>
          <button autofocus on.click={game.start()}>"Call the visitor"</button>
        }
        :watching => <button autofocus on.pointerdown={game.freeze()} on.click={game.freeze()}>
          "Freeze"
        </button>
        :reveal => if game.is_unveiled {
          <h2>"It was {game.attempt.request.pass.solid.title}."</h2>
          <button autofocus on.click={game.choose_next()}>"Next request"</button>
          <button on.click={game.start()}>"Try again"</button>
        }
      }
    </div>
    <div class="stage"><Stage/></div>
  </main>
}

// A button only hears Space when it's let go, which is too late to catch a slice.
fn press(event: KeyEvent) {
  if event.key is not " " | "Enter" { return }

  // A key that's held down would otherwise press each button as it appears.
  if event.repeat or game.screen == :watching { event.prevent_default() }
  if not event.repeat { game.freeze() }
}
