// Where kept slices are saved. Other files can read them and add to them, and do nothing else.
import page
import storage
import ./rules/archive { Archive, Entry, oldest_first, read_archive }
import ./rules/keepsake { Keepsake }
import ./rules/reading { Reading }

live records = storage.records<Entry>("slices", shows_notice: false)
live archive = storage.slot("ledger", Archive(), from_text: read_archive, shows_notice: false)

// An earlier version that couldn't read its list moved it to one of these keys, and began another.
var set_aside = Storage.keys(:local)
  .filter(key => key.starts_with("ledger.unread"))
  .filter_map(key => read_archive(try Storage.get(:local, key)))
  .flat_map(archive => archive.keepsakes)

pub live entries = @set_aside + @archive.value.keepsakes + oldest_first(@records.all)
pub live reading = Reading(@records.is_loading, @records.is_unavailable)
pub live is_refused = @records.has_failed

pub fn add(kept: Keepsake) {
  // The archive only grows, however many slices it has.
  claim every key, entry in old @records.all { @records.all.get(key) == entry }
  claim @records.all.size == old @records.all.size + 1
  claim before insert(key, entry) {
    entry.press() == kept.press() and any page.uuid() returned id { key.ends_with(id) }
  }

  // The time puts the records in order, and the rest keeps two tabs from choosing the same key.
  insert("{Clock.now().ms().zero_pad(15)}-{page.uuid()}", Entry(kept))
}

// The prover can't see what `set` does, so that's checked. A panic undoes it before it's saved.
fn insert(key: Str, entry: Entry) {
  earlier = @records.all
  @records.set(key, entry)
  if @records.all.size != earlier.size + 1
      or earlier.any((other, kept) => @records.all.get(other) != kept) {
    panic("a kept slice would have been lost")
  }
}
