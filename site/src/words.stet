// The sentences that are put together from figures.
import ./rules/slice { Counts }

pub fn counts_in_words(counts: Counts) -> Text {
  "{amount(counts.pieces, "piece", "pieces")} and {amount(counts.holes, "hole", "holes")}"
}

fn amount(count: Int, one: Str, many: Str) -> Text {
  if count == 0 { "no {many}" } else { count.with_noun(one, many) }
}
