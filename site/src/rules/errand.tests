import ./shapes { window }

// The numbers of pieces and holes that each citizen's words ask for.
table described(errand: Errand) -> (Int, Int) {
  :rug or :table or :door  => (1, 0)
  :wheels                  => (2, 0)
  :stones                  => (5, 0)
  :stools                  => (6, 0)
  :pen or :pond or :statue => (1, 1)
  :stable                  => (1, 4)
  :keep                    => (2, 1)
  :well                    => (3, 1)
}

test "each request is what its words describe" {
  errand = each(Errand.all)
  counts = errand.request().wanted.counts()
  expect (counts.pieces, counts.holes) == described(errand)
}

test "each errand can be done perfectly, and leaves a person time to press" {
  request = each(Errand.all).request()
  expect request.verdict_at(request.tick) == :scored(100)
  expect window(request, 1) >= 30
  expect window(request, 3) >= 5
}

test "a press that's three seconds early is never accepted" {
  request = each(Errand.all).request()
  expect not request.verdict_at(request.tick - 180).is_accepted()
}

test "the table is a regular hexagon" {
  table_top = Errand.table.request().wanted

  // The cube's corners are 1.5 from its center, so its edges are the root of 3 long.
  expect table_top.area().is_near(3.0 * 3.0 * F64(3).sqrt() / 4.0, 0.001)
}
