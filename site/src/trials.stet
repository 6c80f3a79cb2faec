// Where finished trials are saved.
import page
import storage
import ./rules/reading { Reading }
import ./rules/scorecard { Scorecard }

live records = storage.records<Scorecard>("trials", shows_notice: false)

pub live cards = @records.all.values()
pub live reading = Reading(@records.is_loading, @records.is_unavailable)
pub live is_refused = @records.has_failed

// Each has a new key, so no trial replaces another.
pub fn add(card: Scorecard) { @records.set(page.uuid(), card) }
