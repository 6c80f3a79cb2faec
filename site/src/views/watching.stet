// The panel during a pass.
import ../game
import ../preferences
import ./request { RequestCard }

pub view Watching() {
  // A pointer presses as it goes down, so its click mustn't press again. A screen reader may only
  // click.
  var has_gone_down = false

  <RequestCard/>
  <div class="actions">
    <button
      id="freeze"
      class="primary freeze"
      autofocus
      on.pointerdown={
        if event.button != 0 { return }
        @has_gone_down = true
        game.freeze()
      }
      on.click={
        if not @has_gone_down { game.freeze() }
        @has_gone_down = false
      }
    >
      "Freeze"
    </button>
  </div>
  <p class="hint">
    if game.trial is not none {
      "The visitor goes on in the fog, so judge the moment. "
      if preferences.chosen.shows_chalk {
        "Before the fog, green means the right pieces and holes. "
      }
    } else if preferences.chosen.shows_chalk {
      "Wait until the visitor fills the chalk outline. Green means the right pieces and holes. "
    }
    "You get one press: this button, Space, or a tap on the town."
  </p>
}
