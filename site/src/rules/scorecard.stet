// A finished trial as it's saved, and the bests that are worked out from those.
import json { Json }
import ../solids/solid { Solid }
import ./client { Client, TravelerNumber }
import ./keepsake { Judgments, Press }
import ./pass { Tick }
import ./traveler { solid_of }
import ./trial { Mark, Trial, name_points }

// What the player did in one round. There's no tick if the visitor got away.
pub data Turn { traveler: TravelerNumber, tick: Tick?, answer: Solid }
pub Turn is Json

fn Turn.new(mark: Mark) -> Turn {
  claim result.traveler == mark.traveler and result.answer == mark.answer
  claim every judgments: Judgments {
    if result.is_judged(judgments) { result.points(judgments) == mark.points() }
  }

  Turn { traveler: mark.traveler, tick: mark.kept?.tick, answer: mark.answer }
}

fn Turn.press(self) -> Press? { Press { client: :traveler(@traveler), tick: try @tick } }

fn Turn.is_judged(self, judgments: Judgments) -> Bool {
  if @press() is some(press) { judgments.find(press) is not none } else { true }
}

fn Turn.points(self, judgments: Judgments) -> Int {
  // A round earns its stars, and two points for the right name.
  spec for_name = if @answer == solid_of(@traveler) { 2 } else { 0 }
  claim if @tick is none { result == for_name }
  claim if @tick is some(tick) and @is_judged(judgments) {
    result == Client.traveler(@traveler).request().verdict_at(tick).stars() + for_name
  }

  claim 0 <= result <= 5

  stars = if @press() is some(press) and judgments.find(press) is some(kept) {
    kept.verdict.stars()
  } else {
    0
  }

  stars + if @answer == solid_of(@traveler) { name_points } else { 0 }
}

// Anyone could have written this total, so it's never shown. It only says what to judge first.
pub type Scorecard { pub readonly is_slow: Bool, pub readonly turns: List<Turn>, total: Int }
  // A record that has other than five rounds, or has a pass twice, can't be read.
  claim @turns.size == 5
  claim every i in 1..@turns.size { @turns[i - 1].traveler < @turns[i].traveler }

pub Scorecard is Json

pub fn Scorecard.new(trial: Trial) -> Scorecard {
  proved require trial.is_finished()

  // What's saved comes to the very total that the player was shown.
  claim result.is_slow == trial.is_slow
  claim every judgments: Judgments {
    if result.points(judgments) is some(points) { points == trial.total() }
  }

  Scorecard {
    is_slow: trial.is_slow,
    turns: trial.marks.map(mark => Turn(mark)),
    total: trial.total(),
  }
}

fn Scorecard.is_judged(self, judgments: Judgments) -> Bool {
  @turns.all(turn => turn.is_judged(judgments))
}

// There's none until each of its presses has been judged.
fn Scorecard.points(self, judgments: Judgments) -> Int? {
  claim (result is not none) == @is_judged(judgments)
  claim if result is some(points) {
    points == @turns.sum(turn => turn.points(judgments)) and 0 <= points <= 25
  }

  if not @is_judged(judgments) { return none }
  @turns.sum(turn => turn.points(judgments))
}

pub fn presses_in(cards: [Scorecard]) -> List<Press> {
  cards.flat_map(card => card.turns.filter_map(turn => turn.press()))
}

// The trials that hold the two bests, if the saved totals are true.
pub fn favorites(cards: [Scorecard]) -> List<Scorecard> {
  [false, true].filter_map(is_slow => {
    cards.filter(card => card.is_slow == is_slow).max_by(card => card.total)
  })
}

// The best at one speed. While it's counting, a trial that's still unjudged may be better.
pub data Best { points: Int?, is_counting: Bool }

pub fn Best.new(cards: [Scorecard], judgments: Judgments, is_slow: Bool) -> Best {
  // It's just what one trial at that speed earned, and no other that's been judged earned more.
  claim if result.points is some(best) {
    any card in cards { card.is_slow == is_slow and card.points(judgments) == best }
  }

  claim every card in cards {
    if card.is_slow == is_slow and card.points(judgments) is some(points) {
      result.points is some(best) and best >= points
    }
  }

  claim result.is_counting
    == any card in cards { card.is_slow == is_slow and not card.is_judged(judgments) }

  rivals = cards.filter(card => card.is_slow == is_slow)
  Best {
    points: rivals.filter_map(card => card.points(judgments)).max(),
    is_counting: rivals.any(card => not card.is_judged(judgments)),
  }
}

// Playing only adds trials and judgments, and neither can lower a best.
pub proof fn a_best_never_falls(
  cards: [Scorecard],
  judgments: Judgments,
  more_cards: [Scorecard],
  more_judgments: Judgments,
  is_slow: Bool,
) {
  require every card in cards { more_cards.has(card) }
  require every press: Press {
    judgments.find(press) is none or more_judgments.find(press) is not none
  }

  claim if Best(cards, judgments, is_slow).points is some(earlier) {
    Best(more_cards, more_judgments, is_slow).points is some(later) and later >= earlier
  }
}

// There's no telling while an unjudged trial might be as good.
pub fn Best.is_beaten_by(self, total: Int) -> Bool? {
  claim (result == true)
    == (not @is_counting and (@points is none or @points is some(best) and total > best))
  claim (result == false) == (@points is some(best) and total <= best)

  if @points is some(best) and total <= best { return false }
  if @is_counting { none } else { true }
}

pub const lamp_count = 5

// The lighthouse lights a lamp for every full five points of the higher best.
pub fn lamps_lit(one: Best, other: Best) -> Int {
  spec higher = max(one.points else 0, other.points else 0)
  claim if higher >= 0 { 5 * result <= higher < 5 * (result + 1) }

  max(one.points else 0, other.points else 0) / 5
}
