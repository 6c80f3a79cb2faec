// The panel's parts for a trial by fog.
import ../game
import ../rules/fog { round_count }
import ../rules/trial { Trial }
import ../stores
import ../words { points_in_words }
import ./options { Options }
import ./request { Call, RequestCard }
import ./warning { Unopened }

pub view TrialBar(trial: Trial) {
  live round = if game.screen == :reveal { trial.marks.size } else { trial.next_round() }

  <div class="trial-bar">
    <strong>"Round {@round} of {round_count}"</strong>
    <span class="points">{points_in_words(trial.total())}</span>
    if game.screen is :seeking | :briefing or game.is_unveiled {
      <button class="plain" on.click={game.leave_trial()}>"Leave the trial"</button>
    }
  </div>
}

pub view Seeking() {
  if stores.reading == :unavailable {
    <Unopened/>
  } else {
    <Explanation/>
    <p class="seeking" role="status">"Finding a traveler…"</p>
  }
}

pub view RoundBriefing() {
  <Explanation/>
  <RequestCard/>
  <Call/>
  <Options/>
}

view Explanation() {
  if game.trial?.next_round() == 1 {
    <p class="explanation">
      "Fog will hide the visitor before it's right, and sooner each round. Freeze it unseen, then name the solid. Each star is a point, and the right name is two."
    </p>
  }
}
