// Where kept slices are saved. Other files can read them and add to them, and do nothing else.
import page
import storage
import ./rules/keepsake { Keepsake }
import ./rules/old_list { OldList, read_old_list }
import ./rules/reading { Reading }
import ./rules/records { Entry, oldest_first }

live records = storage.records<Entry>("slices", shows_notice: false)
live old_list = storage.slot("ledger", OldList(), from_text: read_old_list, shows_notice: false)

// An earlier version that couldn't read its list moved it to one of these keys, and began another.
var set_aside = Storage.keys(:local)
  .filter(key => key.starts_with("ledger.unread"))
  .filter_map(key => read_old_list(try Storage.get(:local, key)))
  .flat_map(list => list.keepsakes)

pub live entries = @set_aside + @old_list.value.keepsakes + oldest_first(@records.all)
pub live reading = Reading(@records.is_loading, @records.is_unavailable)
pub live is_refused = @records.has_failed

pub fn add(kept: Keepsake) {
  // No record is lost or replaced, however many there are.
  claim every key, entry in old @records.all { @records.all.get(key) == entry }
  claim @records.all.size == old @records.all.size + 1
  claim before insert(key, entry) {
    entry.press() == kept.press() and any page.uuid() returned id { key.ends_with(id) }
  }

  // The time puts the records in order, and the rest keeps two tabs from choosing the same key.
  insert("{Clock.now().ms().zero_pad(15)}-{page.uuid()}", Entry(kept))
}

// The prover can't see what `set` does, so that's checked. A panic undoes it before it's saved.
fn insert(key: Str, entry: Entry) {
  earlier = @records.all
  @records.set(key, entry)
  if @records.all.size != earlier.size + 1
      or earlier.any((other, kept) => @records.all.get(other) != kept) {
    panic("a kept slice would have been lost")
  }
}
