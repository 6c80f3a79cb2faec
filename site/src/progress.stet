// What the player has kept, which lasts from one visit to the next.
import storage
import ./rules/errand { Errand }
import ./rules/ledger { Keepsake, Ledger }
import ./rules/request { Request }

live saved = storage.slot("ledger", Ledger())
pub live ledger = @saved.value

// Each errand's request is worked out once, since its solid has to be modeled first.
var requests = Errand.all.map(errand => Frozen.of(errand.request()))

pub fn request_for(errand: Errand) -> Frozen<Request> { @requests[Int(errand)] }

pub fn record(keepsake: Keepsake) { @saved.change(it => it.add(keepsake)) }
