// The player's slices and meetings: the ledger that they make, and how each is recorded.
import ./known
import ./meetings
import ./rules/commission { Commission }
import ./rules/keepsake { Keepsake }
import ./rules/ledger { Ledger }
import ./rules/round { FreshSlice }
import ./slices
import ./stores
import ./trials

pub live presses = slices.entries.map(entry => entry.press())

// A trial's travelers have been met, even if their meetings were lost.
live called = meetings.called + trials.cards.flat_map(card => card.turns.map(turn => turn.traveler))

pub live ledger = Ledger(@presses, known.judgments, @called, stores.reading)

// Until the storage has been read, a traveler who seems to be waiting may have been served.
pub live is_counting = stores.reading == :loading or @ledger.is_counting()

pub live travelers_waiting = if stores.reading == :loading {
  []
} else {
  @ledger.travelers_waiting()
}

pub fn meet(commission: Commission) {
  claim if commission.client is :traveler(number) { meetings.add(traveler: number) called }

  known.add_thing(commission.client, commission.thing())
  if commission.client is :traveler(number) { meetings.add(number) }
}

pub fn record(take fresh: FreshSlice) -> Keepsake {
  claim result == fresh.keepsake and slices.add(kept: result) called

  keepsake = fresh.hand_in()
  known.add_judgment(keepsake)
  slices.add(keepsake)
  keepsake
}
