// The twelve things that the town needs, in the order in which they're asked for.
import json { Json }
import vectors { vec3 }
import ../solids/solid { Solid }
import ./pass { Pass, Tumble }
import ./request { Request }

pub table Errand | thing: Str                | citizen: Str        | sides: Size | solid: Solid {
  rug            | "An oval rug"             | "Widow Isosceles"   | 3           | :finger
  table          | "A hexagonal table"       | "Doctor Hex"        | 6           | :cube
  wheels         | "A pair of wheels"        | "Carter Quad"       | 4           | :ring
  pen            | "A sheep pen"             | "Shepherd Trine"    | 3           | :teacup
  door           | "An arched door"          | "Parson Octavo"     | 8           | :cone
  stones         | "Five stepping stones"    | "Little Penta"      | 5           | :hand
  keep           | "A tower in a wall"       | "Captain Scalene"   | 3           | :mushroom
  stable         | "A stable of four stalls" | "Farmer Foursquare" | 4           | :button
  stools         | "Six stools"              | "Landlady Hepta"    | 7           | :knot
  well           | "A well and two pails"    | "Granny Rhombus"    | 4           | :links
  pond           | "A star-shaped pond"      | "Gardener Nona"     | 9           | :sponge
  statue         | "A statue of the Visitor" | "The Chief Circle"  | 24          | :teapot
}

pub Errand is Json

pub table plea(errand: Errand) -> Str {
  :rug    => "Something long and soft, please. A round one won't fit my hall."
  :table  => "Six of us dine on Sundays, and each must have a side."
  :wheels => "Two of them, round and well apart. One long blob is no use to a cart."
  :pen    => "It must be closed all the way round. They find every gap."
  :door   => "Curved at the top and straight at the sill, as a chapel's should be."
  :stones => "Five, with none touching, or it isn't hopping."
  :keep   => "An unbroken wall, and a tower that stands free inside it."
  :stable => "Four beasts who can't abide each other. Shut in every one."
  :stools => "I have six regulars, and they will not share."
  :well   => "One pail down the well, and a spare beside it."
  :pond   => "Six points to the water, and a lawn all the way round."
  :statue => "Our scholars have pieced together its true form. It is a kind of goose."
}

// Each errand asks for the slice that its solid leaves at the tumble's own height.
pub fn Errand.request(self) -> Request {
  // The cabinet names an errand's solid from the table.
  claim result.pass.solid == @solid

  pass = @pass()
  Request(pass, pass.tick_near(tumble_for(self).height))
}

pub fn Errand.pass(self) -> Pass { Pass(@solid, tumble_for(self)) }

table tumble_for(errand: Errand) -> Tumble {
  :rug    => tumble((0.5, -0.68, -0.54), 0.1, (0.0, -0.6, 0.2))
  :table  => tumble((1.0, 1.0, 1.0), 0.0, (0.12, 0.0, 0.45))
  :wheels => tumble((1.0, 0.0, 0.0), 0.0, (0.4, 0.3, 0.6))
  :pen    => tumble((-0.42, 0.0, -1.0), 0.08, (0.3, 0.1, 0.6))
  :door   => tumble((0.0, 2.0, 1.0), 0.1, (0.6, 0.3, 0.3))
  :stones => tumble((0.36, 1.0, 0.05), 0.26, (0.1, 0.1, 0.4))
  :keep   => tumble((0.0, 0.0, -1.0), -0.2, (0.55, 0.3, 0.0))
  :stable => tumble((0.0, 0.0, -1.0), 0.0, (1.2, 0.5, 0.3))
  :stools => tumble((0.0, 0.0, -1.0), 0.0, (0.6, 0.0, 0.3))
  :well   => tumble((0.0, 0.0, -1.0), 0.0, (0.7, 0.4, 0.4))
  :pond   => tumble((1.0, 1.0, 1.0), 0.0, (0.2, 0.1, -0.4))
  :statue => tumble((0.0, 1.0, 0.0), 0.0, (0.5, 0.6, 0.3))
}

fn tumble(down: (F64, F64, F64), height: F64, spin: (F64, F64, F64)) -> Tumble {
  Tumble { down: vec3(down.0, down.1, down.2), height, spin: vec3(spin.0, spin.1, spin.2) }
}
