// Earlier versions saved all the kept slices in one list, which is still read but never written.
import json { Json, RawJson }
import ./records { Entry }

// An entry that's damaged is set aside, and hides none of the others.
pub type OldList { pub readonly keepsakes: List<Entry> = [], unreadable: List<RawJson> = [] }
pub OldList is Json { is_saved = true }

pub fn OldList.new() -> OldList { OldList {} }

// This is none only if the text isn't a JSON object.
pub fn read_old_list(text: Str) -> OldList? {
  // A sound list is decoded whole, which is at least twice as quick as an entry at a time.
  if json.try_decode<OldList>(text) is some(whole) and whole.unreadable.is_empty() { return whole }

  // One bad entry fails that decoding, so the text is then parsed again, and sorted out.
  lenient = json.Options { allow_duplicates: true, keep_deeper_raw: true }
  document = json.parse_with(text, lenient) catch _ { return none }
  members = (try document.root().as_object()).list()

  // What another version set aside may make sense to this one.
  sort_out(entries_under("unreadable", members) + entries_under("keepsakes", members))
}

// Each member is read by itself, so one that isn't a list hides none that is.
fn entries_under(name: Str, members: [json.Member]) -> List<RawJson> {
  members
    .filter(member => member.name == name)
    .filter_map(member => json.try_decode<List<RawJson>>(member.value.json()))
    .flatten()
}

fn sort_out(entries: [RawJson]) -> OldList {
  claim result.keepsakes.size + result.unreadable.size == entries.size

  // Every entry that stands for a kept slice is read, whatever is beside it.
  claim every entry in entries {
    every kept: Entry {
      if json.means(entry.text(), kept) { result.keepsakes.has(kept) }
    }
  }

  // None is lost, and none is made up.
  claim every entry in entries {
    (any aside in result.unreadable { identical(aside, entry) })
      or any kept in result.keepsakes { json.means(entry.text(), kept) }
  }

  claim every kept in result.keepsakes {
    any entry in entries { json.means(entry.text(), kept) }
  }

  var keepsakes = List<Entry>(), unreadable = List<RawJson>()
  for entry in entries {
    if json.try_decode<Entry>(entry.text()) is some(kept) {
      keepsakes.push(kept)
    } else {
      unreadable.push(entry)
    }
  }

  OldList { keepsakes, unreadable }
}
