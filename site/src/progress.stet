// What the player has kept, which lasts from one visit to the next.
import storage
import ./rules/archive { Archive, read_archive }
import ./rules/client { Client }
import ./rules/errand { Errand }
import ./rules/ledger { Keepsake, Ledger }
import ./rules/request { Request }
import ./rules/slice { Slice }
import ./rules/traveler
import ./solids/solid { Solid }

const storage_key = "ledger"

live saved = storage.slot(storage_key, Archive(), from_text: read_archive)
pub live ledger = Ledger(@saved.value.keepsakes)

// Each errand's request is worked out once, since its solid has to be modeled first.
var requests = Errand.all.map(errand => Frozen.of(errand.request()))

pub fn request_for(client: Client) -> Frozen<Request> {
  match client {
    :citizen(errand) => @requests[Int(errand)]
    :traveler(number) => Frozen.of(traveler.request_of(number))
  }
}

// What stands in each errand's yard: the best slice that was delivered, or else the request.
pub data Yard { errand: Errand, slice: Slice, is_delivered: Bool }

pub live yards = Errand.all.map(errand => {
  request = request_for(:citizen(errand))
  if @ledger.best(errand) is some(best) {
    Yard { errand, slice: request.pass.slice_at(best.tick), is_delivered: true }
  } else {
    Yard { errand, slice: request.wanted, is_delivered: false }
  }
})

// A kept slice, and the solid that it came from.
pub fn cut_again(keepsake: Keepsake) -> (Solid, Slice) {
  match keepsake.client {
    :citizen(errand) => (errand.solid, @requests[Int(errand)].pass.slice_at(keepsake.tick))
    :traveler(number) => {
      pass = traveler.pass_of(number)
      (pass.solid, pass.slice_at(keepsake.tick))
    }
  }
}

pub fn record(keepsake: Keepsake) {
  @saved.change(archive => archive.add(keepsake))
  if @saved.has_failed { save_after_other_tabs() }
}

// Once a save has been refused, the slot won't save over another tab's, even when there's room
// again.
fn save_after_other_tabs() {
  var newest = read_archive(Storage.get(:local, storage_key) else return) else return
  newest.merge(@saved.value)
  @saved.set(newest)
}
