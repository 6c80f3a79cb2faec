// How far the reading of what's saved has got. Until it's complete, anything may be missing.
pub type Reading = loading | unavailable | complete

pub fn Reading.new(is_loading: Bool, is_unavailable: Bool) -> Reading {
  claim (result == :complete) == (not is_loading and not is_unavailable)

  if is_unavailable { :unavailable } else if is_loading { :loading } else { :complete }
}

// One store that won't open settles it, even while the others are loading.
pub fn worst_of(readings: [Reading]) -> Reading {
  claim (result == :complete) == every reading in readings { reading == :complete }

  Reading(readings.has(:loading), readings.has(:unavailable))
}
