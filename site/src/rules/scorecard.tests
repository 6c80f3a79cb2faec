import ./keepsake { judge_all }

// A trial of Travelers 1 to 5 that earns 15 points.
pub const fifteen_turns: List<Turn> = [
  Turn { traveler: 1, tick: 260, answer: :knot },
  Turn { traveler: 2, tick: 400, answer: :cone },
  Turn { traveler: 3, tick: 282, answer: :knot },
  Turn { traveler: 4, tick: none, answer: :teacup },
  Turn { traveler: 5, tick: 330, answer: :teapot },
]

// Five visitors that got away, from this traveler's on, and were each called a cone.
pub fn missed_turns(first: TravelerNumber) -> List<Turn> {
  List.filled_by(5, i => Turn { traveler: first + i, tick: none, answer: :cone })
}

// What the storage has for a trial, whether or not it makes sense.
pub fn card_text(turns: [Turn], total: Int, is_slow: Bool = false) -> Text {
  "\{\"is_slow\":{is_slow},\"turns\":{json.encode(turns.list())},\"total\":{total}\}"
}

fn judged(cards: [Scorecard]) -> Judgments {
  var judgments = Judgments()
  for press in presses_in(cards) {
    judgments.add(judge_all(press.client, [press.tick]).keepsakes[0])
  }

  judgments
}

test "each speed's best comes from the presses and answers, and not from the saved total" {
  cards = [
    Scorecard { is_slow: false, turns: missed_turns(6), total: 25 },
    Scorecard { is_slow: false, turns: fifteen_turns, total: 0 },
    Scorecard { is_slow: true, turns: missed_turns(31), total: 25 },
  ]
  expect Best(cards, Judgments(), is_slow: false) == Best { points: 0, is_counting: true }
  expect Best(cards, judged(cards), is_slow: false) == Best { points: 15, is_counting: false }

  // Traveler 33 brings a cone.
  expect Best(cards, judged(cards), is_slow: true) == Best { points: 2, is_counting: false }
  expect Best(cards[..2], judged(cards), is_slow: true) == Best { points: none, is_counting: false }
}

test "a tie isn't a new best, and a first trial is" {
  best = Best { points: 15, is_counting: false }
  expect best.is_beaten_by(16) == true and best.is_beaten_by(15) == false
  expect Best { points: none, is_counting: false }.is_beaten_by(0) == true
  so_far = Best { points: 15, is_counting: true }
  expect so_far.is_beaten_by(16) is none and so_far.is_beaten_by(15) == false
}

test "a record can only be read if it has five rounds, each on a pass of its own" {
  expect json.try_decode<Scorecard>(card_text(fifteen_turns, 15))?.turns == fifteen_turns
  turns = each(
    List<Turn>(),
    fifteen_turns[..4].list(),
    fifteen_turns + missed_turns(6)[..1].list(),
    List.filled(5, fifteen_turns[0]),
  )
  expect json.try_decode<Scorecard>(card_text(turns, 15)) is none
}

test "a lamp takes a full five points, at either speed" {
  (points, lamps) = each((0, 0), (4, 0), (5, 1), (14, 2), (15, 3), (24, 4), (25, 5))
  best = Best { points, is_counting: false }
  expect lamps_lit(best, Best { points: none, is_counting: false }) == lamps
  expect lamps_lit(Best { points: 4, is_counting: false }, best) == lamps
}
