// The kept slices as they're saved. Each entry is read by itself, so one that's damaged, or that a
// later version wrote, hides none of the others. It's set aside, and saved again with them.
import json { Json, RawJson }
import ./client { Client }
import ./errand { Errand }
import ./keepsake { Keepsake, Press }
import ./pass { Tick }
import ./verdict { Verdict }

// Anyone could have written this verdict, so it's never shown. It only says what to judge first.
data Entry { client: Client, tick: Tick, verdict: Verdict }
Entry is Json

pub type Archive { keepsakes: List<Entry> = [], unreadable: List<RawJson> = [] }
  // No entry is ever changed or dropped, whether or not it can be read.
  claim every method {
    (old @keepsakes).is_prefix_of(@keepsakes) and identical(@unreadable, old @unreadable)
  }

pub Archive is Json { is_saved = true }

// The same text, before its entries have been looked at.
data Unsorted { keepsakes: List<RawJson> = [], unreadable: List<RawJson> = [] }
Unsorted is Json

pub fn Archive.new() -> Archive { Archive {} }

pub fn Archive.add(edit self, kept: Keepsake) {
  claim @presses() == old @presses() + [kept.press()]

  @keepsakes.push(Entry { client: kept.client, tick: kept.tick, verdict: kept.verdict })
}

pub fn Archive.presses(self) -> List<Press> {
  @keepsakes.map(entry => Press { client: entry.client, tick: entry.tick })
}

// The tick of the slice that belongs in the errand's yard, if the saved verdicts are true.
pub fn Archive.favorite(self, errand: Errand) -> Tick? {
  @keepsakes
    .filter(entry => entry.client == :citizen(errand))
    .max_by(entry => entry.verdict.closeness())?.tick
}

// Takes in another copy of the archive, by adding whatever that has had since the two parted.
pub fn Archive.merge(edit self, other: Archive) {
  claim every kept in other.keepsakes { @keepsakes.has(kept) }
  claim if other.keepsakes.is_prefix_of(old @keepsakes) { @keepsakes == old @keepsakes }
  claim if (old @keepsakes).is_prefix_of(other.keepsakes) { @keepsakes == other.keepsakes }

  var shared = 0
  while shared < min(@keepsakes.size, other.keepsakes.size)
      and @keepsakes[shared] == other.keepsakes[shared] {
    shared += 1
  }

  @keepsakes.extend(other.keepsakes[shared..])
}

// This is none only if the text has no list of entries at all.
pub fn read_archive(text: Str) -> Archive? {
  if json.try_decode<Archive>(text) is some(whole) and whole.unreadable.is_empty() { return whole }
  found = try json.try_decode<Unsorted>(text)

  // What another version set aside may make sense to this one.
  sort_out(found.unreadable + found.keepsakes)
}

fn sort_out(entries: [RawJson]) -> Archive {
  claim result.keepsakes.size + result.unreadable.size == entries.size

  // Every entry that stands for a kept slice is read, whatever is beside it.
  claim every entry in entries {
    every kept: Entry {
      if json.means(entry.text(), kept) { result.keepsakes.has(kept) }
    }
  }

  // None is lost, and none is made up.
  claim every entry in entries {
    (any aside in result.unreadable { identical(aside, entry) })
      or any kept in result.keepsakes { json.means(entry.text(), kept) }
  }

  claim every kept in result.keepsakes {
    any entry in entries { json.means(entry.text(), kept) }
  }

  var keepsakes = List<Entry>(), unreadable = List<RawJson>()
  for entry in entries {
    if json.try_decode<Entry>(entry.text()) is some(kept) {
      keepsakes.push(kept)
    } else {
      unreadable.push(entry)
    }
  }

  Archive { keepsakes, unreadable }
}
