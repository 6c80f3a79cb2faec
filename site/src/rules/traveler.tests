import ./shapes { window }

test "the first two hundred travelers can all be served perfectly, with time to press" {
  set_time_limit(2m)
  request = request_of(each(1..=200))
  expect not request.wanted.is_empty()
  expect request.verdict_at(request.tick) == :scored(100)
  expect window(request, 1) >= 25
}

test "any traveler asks for something that can be kept" (number: u32) {
  request = request_of(number)
  expect not request.wanted.is_empty() and request.verdict_at(request.tick) == :scored(100)
}

test "travelers bring every solid, and most want more than a plain blob" {
  set_time_limit(2m)
  requests = List.filled_by(60, i => request_of(i + 1))
  expect Set.of(requests.map(request => request.pass.solid)).size == Solid.all.size
  expect requests.count(request => request.wanted.outlines.size > 1) > 30
}
