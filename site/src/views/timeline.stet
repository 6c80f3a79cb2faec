// Lets the player wind a revealed pass back and forth, over a graph of what each moment would earn.
import icons { Icon }
import ../game
import ../rules/pass { Tick, last_tick }
import ../rules/verdict { Verdict, judge, one_star }
import ../timeline
import ../words { counts_in_words }

pub view Timeline() {
  live verdict = judge(game.slice_on_show, game.request.wanted)

  <section class="timeline" aria-label="The whole pass">
    <button
      class="icon"
      aria-label={if timeline.is_playing { "Pause" } else { "Play the pass" }}
      on.click={timeline.play_or_pause()}
    >
      <Icon name={if timeline.is_playing { icons.pause } else { icons.play }}/>
    </button>
    <div class="track">
      if game.round.fog is some(fog) and fog.hides(game.attempt.tick) {
        <div
          class="fogged"
          role="img"
          aria-label="Fog hid steps {fog.fall} to {game.attempt.tick}"
          style.left="{percent_of_pass(fog.fall)}%"
          style.right="{100.0 - percent_of_pass(game.attempt.tick)}%"
        ></div>
      }
      <svg viewBox="0 0 {last_tick} 100" preserveAspectRatio="none" aria-hidden="true">
        <path class="graph" d={graph_of(timeline.survey)}/>
        <path class="threshold" d="M0 {100 - one_star}H{last_tick}"/>
      </svg>
      <input
        type="range"
        aria-label="Moment in the pass"
        min="0"
        max={last_tick}
        value={Int(timeline.tick)}
        on.input={timeline.seek(value)}
      />
      <div class="needle" style.left="{percent_of_pass(timeline.tick)}%"></div>
      <Marker name="wanted" tick={game.request.tick}/>
      if game.attempt.outcome is :kept(_) { <Marker name="yours" tick={game.attempt.tick}/> }
    </div>
    <p class="reading">
      <span>{counts_in_words(game.slice_on_show.counts())}</span>
      <span>
        if @verdict is :scored(likeness) { "{likeness}% alike" } else { "not scored" }
      </span>
    </p>
  </section>
}

view Marker(name: Literal, tick: Tick) {
  <button
    class="plain marker {name}"
    style.left="{percent_of_pass(tick)}%"
    on.click={timeline.seek(tick)}
  >
    {name}
  </button>
}

fn percent_of_pass(tick: Tick) -> F64 { 100.0 * F64(tick) / F64(last_tick) }

// The graph lies flat wherever the pieces or the holes are wrong.
fn graph_of(survey: [Verdict]) -> Text {
  var path = "M0 100"
  for i, verdict in survey {
    height = if verdict is :scored(likeness) { likeness } else { 0 }
    path.add("L{i * timeline.survey_step} {100 - height}")
  }

  "{path}V100Z"
}
