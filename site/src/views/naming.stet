// The trial's question, between the end of the attempt and the reveal.
import ../game
import ../solids/solid { Solid }
import ../stores

// The names may appear under a finger that's still pressing Freeze, so they sleep until they've
// been left alone for this many seconds.
const pause = 1.0

pub view Naming() {
  var disturbed_at = 0.0
  var began_awake = false
  live are_awake = game.seconds_on_screen - @disturbed_at >= pause

  fn disturb() { @disturbed_at = game.seconds_on_screen }

  // The question has the focus, so that Space and Enter have no name to choose.
  <hgroup>
    <h2 id="question" tabindex="-1" autofocus>"What was it?"</h2>
    <p>
      if game.attempt.outcome == :missed {
        "It got away. "
      } else if not stores.unsaved.has(:slices) {
        "Your slice is kept. "
      }
      "You get one answer."
    </p>
  </hgroup>
  <div
    class="names"
    role="group"
    aria-labelledby="question"
    on.pointerdown={
      @began_awake = @are_awake
      if not @are_awake { disturb() }
    }
    on.pointerup={
      if not @began_awake { disturb() }
      @began_awake = false
    }
  >
    for solid in Solid.all {
      <button aria-disabled={not @are_awake} on.click={if @are_awake { game.answer(solid) }}>
        {solid.title}
      </button>
    }
  </div>
}
