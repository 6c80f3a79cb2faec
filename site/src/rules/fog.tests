import ./candidate { audition, suitable }

test "the fog falls within each round's range" {
  (round, low, high) =
    each((1, 228, 238), (2, 146, 166), (3, 218, 248), (4, 253, 293), (5, 218, 268))
  expect low <= Fog(suitable(round), round).fall <= high
}

test "it can't be counted, since it varies by traveler over most of its range" {
  set_time_limit(2m)
  candidates = List.filled_by(20, i => suitable(i + 1))
  for round in 1..=round_count {
    leads = candidates.map(candidate => candidate.first_accepted - Fog(candidate, round).fall)
    expect Set.of(leads).size >= 7
    expect leads.any(lead => lead <= 12 * round) and leads.any(lead => lead >= 18 * round)
  }
}

test "it gathers for 15 steps, and hides the slice from its fall" {
  fog = Fog { fall: 200 }
  expect fog.thickness_at(0) == 0.0 and fog.thickness_at(184) == 0.0
  for tick in 185..=200 { expect fog.thickness_at(tick) > fog.thickness_at(tick - 1) }
  expect fog.thickness_at(200) == 1.0 and fog.thickness_at(600) == 1.0
  expect not fog.hides(199) and fog.hides(200)
}
