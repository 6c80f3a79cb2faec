// Whoever is asking for a slice, and how they put it.
import json { Json }
import ./errand { Errand, plea }
import ./request { Request }
import ./slice { Counts }
import ./traveler
import ./welcome { welcome_tumble }

pub type TravelerNumber = Int where 1 <= it <= 1_000_000_000

pub type Client = citizen(Errand) | traveler(TravelerNumber)
pub Client is Json

const traveler_pleas: List<Text> = [
  "I've come a long way round for this.",
  "They say that anything at all falls through your square.",
  "I had one just like it, and left it in Lineland.",
  "It's a present, so it has to be exact.",
  "I saw it in a dream, and it had a sort of thickness.",
]

pub fn Client.request(self) -> Request {
  // Nobody asks for the pass that the welcome screen shows.
  claim not identical(result.pass.tumble, welcome_tumble)

  match self {
    :citizen(errand) => errand.request()
    :traveler(number) => traveler.request_of(number)
  }
}

pub fn Client.number(self) -> TravelerNumber? {
  if self is :traveler(number) { number } else { none }
}

pub fn Client.title(self) -> Text {
  match self {
    :citizen(errand) => errand.citizen
    :traveler(number) => "Traveler {number}"
  }
}

pub fn Client.sides(self) -> Size {
  match self {
    :citizen(errand) => errand.sides
    :traveler(number) => 3 + number % 6
  }
}

pub fn Client.plea(self) -> Text {
  match self {
    :citizen(errand) => plea(errand)
    :traveler(number) => traveler_pleas[number % traveler_pleas.size]
  }
}

// A traveler names the thing for its pieces and holes.
pub fn Client.thing(self, wanted: Counts) -> Text {
  if self is :citizen(errand) { return errand.thing }
  match (wanted.pieces, wanted.holes) {
    (1, 0) => "A saddle blanket"
    (2, 0) => "Two odd slippers"
    (pieces, 0) => "A set of {pieces} cushions"
    (1, 1) => "A picture frame"
    (1, 2) => "Spectacles"
    (1, _) => "A sieve"
    (2, _) => "A lock and its key"
    else => "A lock and its keys"
  }
}
