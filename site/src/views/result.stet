// The panel once an attempt has ended.
import ../game
import ../rules/verdict { Verdict, one_star, three_stars, two_stars }
import ../words { answer_in_words, reply_to, timing_in_words }
import ./figures { Comparison, Figure, StarRow }
import ./speech { Speech }
import ./tally { Tally }

pub view Result() {
  <h2 class="unveiled" role="status">
    if game.is_unveiled { "It was " <em>{game.request.pass.solid.title}</em> "." }
  </h2>
  if game.trial?.marks.last() is some(mark) {
    <p class="answer" class.right={mark.is_right()} role="status">
      if game.is_unveiled { {answer_in_words(mark)} }
    </p>
  }
  if game.attempt.outcome is :kept(verdict) { <Judgment verdict={verdict}/> } else { <Missed/> }
  if game.is_unveiled {
    <div class="foot">
      <div class="actions">
        if game.trial is some(trial) {
          <button class="primary" autofocus on.click={game.move_on()}>
            if trial.is_finished() { "See the summary" } else { "Next round" }
          </button>
        } else {
          <RetryOrMoveOn/>
        }
      </div>
      <p class="hint">
        <span class="in-full">
          "Drag the picture to look around, scroll or pinch to zoom, and slide the needle to move the solid. Or tab to the picture, and use the arrow keys, + and −."
        </span>
        <span class="in-brief">"Drag to turn, pinch to zoom, or slide the needle."</span>
      </p>
    </div>
  }
}

view RetryOrMoveOn() {
  live is_accepted = game.attempt.outcome is :kept(verdict) and verdict.is_accepted()

  <button class.primary={not @is_accepted} autofocus={not @is_accepted} on.click={game.start()}>
    "Try again"
  </button>
  <button class.primary={@is_accepted} autofocus={@is_accepted} on.click={game.choose_next()}>
    if @is_accepted { "Next request" } else { "Skip for now" }
  </button>
}

view Judgment(verdict: Verdict) {
  <section class="note result" aria-label="Result">
    <div class="sketch"><Comparison kept={game.attempt.slice} wanted={game.request.wanted}/></div>
    <hgroup>
      <h3>
        if verdict.is_accepted() { "Accepted" } else { "Not accepted" }
      </h3>
      <StarRow stars={verdict.stars()}/>
      <p class="timing">{timing_in_words(game.attempt.tick - game.request.tick, game.pace)}</p>
    </hgroup>
    <Tally counts={game.attempt.slice.counts()} wanted={game.request.wanted.counts()}>
      <div class.matched={verdict.is_accepted()}>
        <dt>"Likeness"</dt>
        <dd>
          if verdict is :scored(likeness) { "{likeness}%" } else { <small>"not scored"</small> }
        </dd>
      </div>
    </Tally>
    <Speech words={reply_to(verdict, game.attempt.slice.counts(), game.request.wanted.counts())}/>
    <p class="thresholds">"Stars come at {one_star}%, {two_stars}% and {three_stars}%."</p>
  </section>
}

view Missed() {
  <section class="note request" aria-label="Result">
    <div class="sketch"><Figure slice={game.request.wanted}/></div>
    <hgroup>
      <h3>"It got away"</h3>
      <p>"Nothing was kept."</p>
    </hgroup>
    if game.trial is none {
      <Speech words="It was right there, for a moment. Shall we call it back?"/>
    } else {
      <Speech words="It was in there somewhere. I'll wait for a clearer day."/>
    }
  </section>
}
