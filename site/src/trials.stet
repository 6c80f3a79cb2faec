// Where finished trials are saved.
import page
import storage
import ./rules/scorecard { Scorecard }

live records = storage.records<Scorecard>("trials", shows_notice: false)

pub live cards = @records.all.values()
pub live is_loading = @records.is_loading
pub live is_unavailable = @records.is_unavailable
pub live is_refused = @records.has_failed

// Each has a new key, so no trial replaces another.
pub fn add(card: Scorecard) { @records.set(page.uuid(), card) }
