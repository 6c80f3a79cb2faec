// Where meetings with travelers are saved.
import storage
import ./rules/client { TravelerNumber }
import ./rules/reading { Reading }
import ./rules/records { Meeting }

live records = storage.records<Meeting>("meetings", shows_notice: false)

// A meeting that can't be read still has its traveler's number for a key.
pub live called = @records.all.map((_, meeting) => meeting.traveler)
  + @records.unreadable.filter_map(key => TravelerNumber.of(try key.to_int()))

pub live reading = Reading(@records.is_loading, @records.is_unavailable)
pub live is_refused = @records.has_failed

// Two tabs that meet the same traveler write the same record.
pub fn add(traveler: TravelerNumber) { @records.set("{traveler}", Meeting { traveler }) }
