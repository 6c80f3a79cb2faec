test timing_in_words {
  0, 60.0   => "On the instant"
  -90, 60.0 => "1.50 s early"
  1, 60.0   => "0.02 s late"
  30, 30.0  => "1.00 s late"
}

test "a refusal names the number that's wrong" {
  pen = Counts { pieces: 1, holes: 1 }
  expect reply_to(:miscounted, Counts { pieces: 2, holes: 1 }, pen)
    == "I asked for 1 piece, and this has 2 pieces."
  expect reply_to(:miscounted, Counts { pieces: 1, holes: 0 }, pen)
    == "I asked for 1 hole, and this has no holes."
}

test list_in_words {
  ["slices"]                       => "slices"
  ["slices", "trials"]             => "slices and trials"
  ["slices", "meetings", "trials"] => "slices, meetings and trials"
}
