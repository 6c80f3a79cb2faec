// Where kept slices are saved. Other files can read them and add to them, and do nothing else.
import page
import storage
import ./rules/archive { Archive, Entry, oldest_first, read_archive }
import ./rules/keepsake { Keepsake }

live records = storage.records<Entry>("slices")
live archive = storage.slot("ledger", Archive(), from_text: read_archive)

// An earlier version that couldn't read its list moved it to one of these keys, and began another.
var set_aside = Storage.keys(:local)
  .filter(key => key.starts_with("ledger.unread"))
  .filter_map(key => read_archive(try Storage.get(:local, key)))
  .flat_map(archive => archive.keepsakes)

pub live entries = @set_aside + @archive.value.keepsakes + oldest_first(@records.all)
pub live is_loading = @records.is_loading
pub live is_unavailable = @records.is_unavailable

pub fn add(kept: Keepsake) {
  // The time puts the records in order, and the rest keeps two tabs from choosing the same key.
  @records.set("{Clock.now().ms().zero_pad(15)}-{page.uuid()}", Entry(kept))
}
