// Where meetings with travelers are saved.
import storage
import ./rules/archive { Meeting }
import ./rules/client { TravelerNumber }

live records = storage.records<Meeting>("meetings", shows_notice: false)

pub live called = @records.all.map((_, meeting) => meeting.traveler)
pub live is_loading = @records.is_loading
pub live is_unavailable = @records.is_unavailable
pub live is_refused = @records.has_failed

// Two tabs that meet the same traveler write the same record.
pub fn add(traveler: TravelerNumber) { @records.set("{traveler}", Meeting { traveler }) }
