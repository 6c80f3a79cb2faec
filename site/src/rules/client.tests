import ./traveler

// A kept slice is saved as its client and its tick. So if this fails, a change to a solid or to a
// pass has altered slices that players have already kept.
test "the passes that saved slices refer to haven't changed" {
  areas = Errand.all.map(errand => errand.pass().slice_at(250).area().to_fixed(3))
  expect areas.join(" ")
    == "0.330 3.572 0.997 1.377 2.149 0.493 1.623 3.196 1.249 1.296 2.254 1.809"
  travelers = [1, 2, 3, 50].map(number => traveler.pass_of(number).slice_at(250).area().to_fixed(3))
  expect travelers.join(" ") == "0.866 3.397 0.868 1.011"
}

test "a traveler names a thing for its pieces and holes" {
  expect Client.traveler(1).thing(Counts { pieces: 4, holes: 0 }) == "A set of 4 cushions"
  expect Client.traveler(1).thing(Counts { pieces: 1, holes: 2 }) == "Spectacles"
  expect Client.traveler(1).thing(Counts { pieces: 2, holes: 1 }) == "A lock and its key"
}
