// The player's trials: the best at each speed, and how a trial is recorded.
import ./known
import ./rules/scorecard { Best, Scorecard, lamps_lit }
import ./rules/trial { Trial }
import ./trials

pub live at_full_speed = Best(trials.cards, known.judgments, is_slow: false)
pub live at_half_speed = Best(trials.cards, known.judgments, is_slow: true)
pub live lamps = lamps_lit(@at_full_speed, @at_half_speed)

// The trials that had been saved before this tab's latest.
var earlier_cards = List<Scorecard>()

pub fn record_trial(trial: Trial) {
  proved require trial.is_finished()
  claim trials.add(card: Scorecard(trial)) called

  @earlier_cards = trials.cards
  trials.add(Scorecard(trial))
}

// What the trial that this tab has just finished had to beat.
pub fn best_before(trial: Trial) -> Best { Best(@earlier_cards, known.judgments, trial.is_slow) }
