// The kept slices as they're saved. Each has a record of its own, so no save touches another.
//
// Earlier versions saved them all in one list, the Archive, which is still read but never written.
import json { Json, RawJson }
import ./client { Client, TravelerNumber }
import ./errand { Errand }
import ./keepsake { Keepsake, Press }
import ./pass { Tick }
import ./verdict { Verdict }

// Anyone could have written this verdict, so it's never shown. It only says what to judge first.
pub type Entry { client: Client, tick: Tick, verdict: Verdict }
pub Entry is Json

pub fn Entry.new(kept: Keepsake) -> Entry {
  claim result.press() == kept.press()

  Entry { client: kept.client, tick: kept.tick, verdict: kept.verdict }
}

pub fn Entry.press(self) -> Press { Press { client: @client, tick: @tick } }

// The record that a traveler's visitor has been called.
pub data Meeting { traveler: TravelerNumber }
pub Meeting is Json

// The records' keys sort by when they were made.
pub fn oldest_first(records: Map<Text, Entry>) -> List<Entry> {
  claim result.size == records.size
  claim every _, entry in records { result.has(entry) }

  records
    .map((key, entry) => (key, entry))
    .sorted_by(((key, _)) => key[..])
    .map(((_, entry)) => entry)
}

// The tick of the slice that belongs in the errand's yard, if the saved verdicts are true.
pub fn favorite(entries: [Entry], errand: Errand) -> Tick? {
  entries
    .filter(entry => entry.client == :citizen(errand))
    .max_by(entry => entry.verdict.closeness())?.tick
}

// An entry that's damaged is set aside, and hides none of the others.
pub type Archive { pub readonly keepsakes: List<Entry> = [], unreadable: List<RawJson> = [] }
pub Archive is Json { is_saved = true }

pub fn Archive.new() -> Archive { Archive {} }

// This is none only if the text isn't a JSON object.
pub fn read_archive(text: Str) -> Archive? {
  if json.try_decode<Archive>(text) is some(whole) and whole.unreadable.is_empty() { return whole }
  lenient = json.Options { allow_duplicates: true, keep_deeper_raw: true }
  document = json.parse_with(text, lenient) catch _ { return none }
  members = (try document.root().as_object()).list()

  // What another version set aside may make sense to this one.
  sort_out(entries_under("unreadable", members) + entries_under("keepsakes", members))
}

// Each member is read by itself, so one that isn't a list hides none that is.
fn entries_under(name: Str, members: [json.Member]) -> List<RawJson> {
  members
    .filter(member => member.name == name)
    .filter_map(member => json.try_decode<List<RawJson>>(member.value.json()))
    .flatten()
}

fn sort_out(entries: [RawJson]) -> Archive {
  claim result.keepsakes.size + result.unreadable.size == entries.size

  // Every entry that stands for a kept slice is read, whatever is beside it.
  claim every entry in entries {
    every kept: Entry {
      if json.means(entry.text(), kept) { result.keepsakes.has(kept) }
    }
  }

  // None is lost, and none is made up.
  claim every entry in entries {
    (any aside in result.unreadable { identical(aside, entry) })
      or any kept in result.keepsakes { json.means(entry.text(), kept) }
  }

  claim every kept in result.keepsakes {
    any entry in entries { json.means(entry.text(), kept) }
  }

  var keepsakes = List<Entry>(), unreadable = List<RawJson>()
  for entry in entries {
    if json.try_decode<Entry>(entry.text()) is some(kept) {
      keepsakes.push(kept)
    } else {
      unreadable.push(entry)
    }
  }

  Archive { keepsakes, unreadable }
}
