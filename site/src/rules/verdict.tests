import ./shapes { circle, hole, shape }

test "a pinhole or a crumb spoils a perfect likeness" {
  disc = shape([circle(0.0, 1.0)])
  expect judge(disc, disc) == :scored(100)
  expect judge(shape([circle(0.0, 1.0), hole(0.0, 0.001)]), disc) == :miscounted
  expect judge(shape([circle(0.0, 1.0), circle(2.0, 0.001)]), disc) == :miscounted
}

test "an extra piece doesn't make up for a missing hole" {
  pen = shape([circle(0.0, 1.0), hole(0.0, 0.1)])
  expect judge(shape([circle(0.0, 1.0), circle(2.0, 0.1)]), pen) == :miscounted
}

test "stars begin at 80, 90 and 96" {
  likenesses: List<Percent> = [0, 79, 80, 89, 90, 95, 96, 100]
  expect likenesses.map(likeness => Verdict.scored(likeness).stars()) == [0, 0, 1, 1, 2, 2, 3, 3]
  expect Verdict.miscounted.stars() == 0
}
