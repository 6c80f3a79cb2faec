pub fn suitable(number: TravelerNumber) -> Candidate {
  :suits(candidate) = audition(number) else panic("Traveler {number} was passed over")
  candidate
}

test "the first five travelers suit the trial" {
  expect [1, 2, 3, 4, 5].map(number => suitable(number).first_accepted) == [248, 186, 278, 333, 318]
}

test "one who would accept a slice before step 160 is passed over, however late their request" {
  (number, tick) = each((21, 83), (22, 138), (39, 82))
  expect Commission(:traveler(number)).request.verdict_at(tick).is_accepted()
  expect audition(number) is :passed_over
}

test "the next in line is the lowest who's neither met nor passed over" {
  expect next_in_line(0, Set(), Set()) == 1
  expect next_in_line(0, Set.of([4, 1, 6]), Set.of([3, 2])) == 5
  expect next_in_line(5, Set.of([6]), Set()) == 7
}

test "an audition agrees with judging every tick of the pass" {
  set_time_limit(2m)
  number = each(20..=45)
  request = Commission(:traveler(number)).request
  first =
    List.filled_by(601, tick => tick).first_where(tick => request.verdict_at(tick).is_accepted())
  match audition(number) {
    :suits(candidate) =>
      expect first == candidate.first_accepted and candidate.first_accepted >= 160
    :passed_over => expect first is some(tick) and tick < 160
  }
}
