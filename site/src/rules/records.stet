// Slices and meetings as they're saved. Each has a record of its own, so no save touches another.
import json { Json }
import ./client { Client, TravelerNumber }
import ./errand { Errand }
import ./keepsake { Keepsake, Press }
import ./pass { Tick }
import ./verdict { Verdict }

// Anyone could have written this verdict, so it's never shown. It only says what to judge first.
pub type Entry { client: Client, tick: Tick, verdict: Verdict }
pub Entry is Json

pub fn Entry.new(kept: Keepsake) -> Entry {
  claim result.press() == kept.press()

  Entry { client: kept.client, tick: kept.tick, verdict: kept.verdict }
}

pub fn Entry.press(self) -> Press { Press { client: @client, tick: @tick } }

// The record that a traveler's visitor has been called.
pub data Meeting { traveler: TravelerNumber }
pub Meeting is Json

// The records' keys sort by when they were made.
pub fn oldest_first(records: Map<Text, Entry>) -> List<Entry> {
  claim result.size == records.size
  claim every _, entry in records { result.has(entry) }

  records
    .map((key, entry) => (key, entry))
    .sorted_by(((key, _)) => key[..])
    .map(((_, entry)) => entry)
}

// The tick of the slice that belongs in the errand's yard, if the saved verdicts are true.
pub fn favorite(entries: [Entry], errand: Errand) -> Tick? {
  entries
    .filter(entry => entry.client == :citizen(errand))
    .max_by(entry => entry.verdict.closeness())?.tick
}
