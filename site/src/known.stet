// What this tab has worked out so far. It's slow to find, and the same whoever finds it.
import ./rules/candidate { Candidate, Suitability }
import ./rules/client { Client, TravelerNumber }
import ./rules/commission { Commission }
import ./rules/errand { Errand }
import ./rules/keepsake { Judgments, Keepsake }

pub var judgments = Judgments()

// The thing that each client wants.
pub var things = Map<Client, Text>()

// The travelers who don't suit the trial, and the latest who was found to.
pub var passed_over = Set<TravelerNumber>()
pub var candidate: Candidate? = none

// Each errand's request is worked out once, since its solid has to be modeled first.
var commissions = Errand.all.map(errand => Commission(:citizen(errand)))

pub fn commission_from(client: Client) -> Commission {
  if client is :citizen(errand) { @commissions[Int(errand)] } else { Commission(client) }
}

pub fn add_judgment(kept: Keepsake) { @judgments.add(kept) }

pub fn add_thing(client: Client, thing: Str) { @things[client] = thing }

pub fn add_suitability(number: TravelerNumber, suitability: Suitability) {
  match suitability {
    :passed_over => @passed_over.add(number)
    :suits(candidate) => @candidate = candidate
  }
}
