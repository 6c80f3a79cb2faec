// Where kept slices are saved. Other files can read them and add to them, and do nothing else.
import page
import storage
import ./rules/archive { Archive, Entry, oldest_first, read_archive }
import ./rules/keepsake { Keepsake }

live records = storage.records<Entry>("slices")
live archive = storage.slot("ledger", Archive(), from_text: read_archive)

pub live entries = @archive.value.keepsakes + oldest_first(@records.all)
pub live is_unavailable = @records.is_unavailable

pub fn add(kept: Keepsake) {
  // The time puts the records in order, and the rest keeps two tabs from choosing the same key.
  @records.set("{Clock.now().ms().zero_pad(15)}-{page.uuid()}", Entry(kept))
}
