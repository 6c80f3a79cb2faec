import ../rules/errand { Errand }
import ./town { square_radius, yard_radius }
import ./yard { center_of }

test "the lighthouse's headland is clear of the yards and the square" {
  expect headland.length() > headland_radius + square_radius
  for errand in Errand.all {
    expect (center_of(errand) - headland).length() > headland_radius + yard_radius
  }
}
