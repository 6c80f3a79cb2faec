// The sentences that are put together from figures.
import ./rules/reading { Reading }
import ./rules/scorecard { Best }
import ./rules/slice { Counts }
import ./rules/trial { Mark, Trial, name_points, perfect_total }
import ./rules/verdict { Verdict }

pub fn counts_in_words(counts: Counts) -> Text {
  "{pieces_in_words(counts)} and {holes_in_words(counts)}"
}

fn pieces_in_words(counts: Counts) -> Text {
  if counts.pieces == 0 { "no pieces" } else { counts.pieces.with_noun("piece", "pieces") }
}

fn holes_in_words(counts: Counts) -> Text {
  if counts.holes == 0 { "no holes" } else { counts.holes.with_noun("hole", "holes") }
}

pub fn list_in_words(items: [Str]) -> Text {
  if items.size < 2 { return items.join("") }
  "{items[..items.size - 1].join(", ")} and {items[items.size - 1]}"
}

// What a citizen says on being handed a slice.
pub fn reply_to(verdict: Verdict, offered: Counts, wanted: Counts) -> Text {
  if offered.pieces != wanted.pieces {
    return "I asked for {pieces_in_words(wanted)}, and this has {pieces_in_words(offered)}."
  }

  if offered.holes != wanted.holes {
    return "I asked for {holes_in_words(wanted)}, and this has {holes_in_words(offered)}."
  }

  match verdict.stars() {
    0 => "The pieces and holes are right, but it isn't the shape I drew."
    1 => "A little odd, but it will do. Thank you."
    2 => "Handsome work! The neighbors will be envious."
    else => "The very thing! Wherever do they come from?"
  }
}

// How a press compares with the moment that the request was taken from, by the player's clock.
pub fn timing_in_words(ticks_late: Int, ticks_per_second: F64) -> Text {
  seconds = (F64(ticks_late.abs()) / ticks_per_second).to_fixed(2)
  if ticks_late == 0 { return "On the instant" }
  if ticks_late < 0 { "{seconds} s early" } else { "{seconds} s late" }
}

pub fn waiting_in_words(count: Size, is_counting: Bool) -> Text {
  who = if count == 0 { "No traveler is" } else { count.with_noun("traveler is", "travelers are") }
  if is_counting { "{who} waiting so far" } else { "{who} waiting" }
}

pub fn points_in_words(points: Int) -> Text { points.with_noun("point", "points") }

pub fn answer_in_words(mark: Mark) -> Text {
  if mark.is_right() {
    "You were right, for {points_in_words(name_points)}."
  } else {
    "You were wrong: you said {mark.answer.title}."
  }
}

pub fn best_in_words(best: Best, reading: Reading) -> Text {
  is_counting = best.is_counting or reading == :loading
  points = best.points else return if is_counting { "still counting" } else { "none yet" }
  if is_counting { "{points}, still counting" } else { "{points} of {perfect_total}" }
}

// How a finished trial compares with the best that came before it.
pub fn record_in_words(trial: Trial, earlier: Best) -> Text {
  speed = if trial.is_slow { "half speed" } else { "full speed" }
  is_new = earlier.is_beaten_by(trial.total()) else return "Your earlier trials are being counted…"
  if is_new { "A new best at {speed}!" } else { "Not a new best at {speed}." }
}
