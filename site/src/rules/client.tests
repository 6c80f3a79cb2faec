import vectors { vec2 }
import ../points { Point2 }
import ./pass { last_tick }
import ./slice { Outline, Slice }

// Walks along the outlines over a wave that runs askew, and adds up its height. The wave shares no
// symmetry with any slice, so the total changes if one is moved, turned or mirrored.
fn ripple(slice: Slice, phase: F64) -> F64 {
  var total = 0.0
  for outline in slice.outlines {
    for i, from in outline.points {
      to = outline.points[(i + 1) % outline.points.size]
      total += (to - from).length() * (((from + to) / 2.0).dot(vec2(1.3, 2.1)) + phase).sin()
    }
  }

  total
}

// The step that's requested, a total over the slices of every step, and a total of the likenesses
// at every twentieth.
fn fingerprint(request: Request) -> Text {
  var ripples = 0.0, scores = 0
  for tick in 0..=last_tick {
    ripples += ripple(request.pass.slice_at(tick), 0.7 + 0.05 * F64(tick))
    if tick % 20 == 0 and request.verdict_at(tick) is :scored(likeness) { scores += likeness }
  }

  "{request.pass.solid.name} {request.tick} {ripples.to_fixed(4)} {scores}"
}

fn warped(slice: Slice, move: fn(Point2) -> Point2) -> Slice {
  Slice { outlines: slice.outlines.map(outline => Outline { points: outline.points.map(move) }) }
}

test "the fingerprint sees a slice that's been slid, turned or mirrored" {
  slice = each(Errand.all).pass().slice_at(250)
  for changed in [
    warped(slice, point => point + vec2(0.01, 0.0)),
    warped(slice, point => point.perpendicular()),
    warped(slice, point => vec2(-point.x, point.y)),
    warped(slice, point => vec2(point.x, -point.y)),
  ] {
    expect not ripple(changed, 0.7).is_near(ripple(slice, 0.7), 0.001)
  }
}

// A kept slice is saved as its client and its tick. So if this fails, a change to a solid or to a
// pass has altered slices that players have already kept.
test "the passes that saved slices refer to haven't changed" {
  areas = Errand.all.map(errand => errand.pass().slice_at(250).area().to_fixed(3))
  expect areas.join(" ")
    == "0.330 3.572 0.997 1.377 2.149 0.493 1.623 3.196 1.249 1.296 2.254 1.809"
  travelers = [1, 2, 3, 50].map(number => traveler.pass_of(number).slice_at(250).area().to_fixed(3))
  expect travelers.join(" ") == "0.866 3.397 0.868 1.011"
}

// Scores are worked out from the request, so moving that to another step would alter them too.
table first_fingerprint(errand: Errand) -> Str {
  :rug    => "finger 400 10.9875 1635"
  :table  => "cube 300 16.6215 1240"
  :wheels => "ring 284 14.8173 1112"
  :pen    => "teacup 284 -11.5184 483"
  :door   => "cone 247 117.7288 1448"
  :stones => "hand 227 10.6412 236"
  :keep   => "mushroom 316 -69.6938 336"
  :stable => "button 300 62.5789 280"
  :stools => "knot 261 -7.8079 391"
  :well   => "links 341 2.5877 445"
  :pond   => "sponge 300 46.6505 256"
  :statue => "teapot 327 -39.8391 500"
}

test "no errand's slices, requested step or scores have changed" {
  set_time_limit(2m)
  errand = each(Errand.all)
  expect fingerprint(Client.citizen(errand).request()) == first_fingerprint(errand)
}

test "nor have those of a sample of travelers, up to the very last" {
  set_time_limit(2m)
  (number, first) = each(
    (1, "knot 260 -77.7045 419"),
    (2, "cube 410 -3.9567 1691"),
    (4, "teacup 360 -51.1171 746"),
    (6, "links 350 -8.9824 409"),
    (9, "finger 240 29.7181 1150"),
    (10, "teapot 390 -33.5808 675"),
    (50, "ring 210 110.9003 1138"),
    (1000, "links 330 -51.1576 353"),
    (1_000_000_000, "finger 160 37.5388 2190"),
  )
  expect fingerprint(Client.traveler(number).request()) == first
}

test "the first sixty travelers ask for the steps that they always have" {
  set_time_limit(2m)
  expect List.filled_by(60, i => Int(traveler.request_of(i + 1).tick)) == [
    260, 410, 290, 360, 330, 350, 260, 190, 240, 390, 290, 230, 380, 360, 370, 360, 360, 320, 230,
    330, 140, 260, 430, 240, 310, 390, 430, 240, 270, 230, 310, 390, 180, 310, 210, 310, 370, 360,
    500, 330, 370, 420, 240, 170, 210, 310, 300, 400, 280, 210, 290, 150, 490, 490, 500, 220, 350,
    430, 270, 440,
  ]
}

test "a traveler names a thing for its pieces and holes" {
  expect Client.traveler(1).thing(Counts { pieces: 4, holes: 0 }) == "A set of 4 cushions"
  expect Client.traveler(1).thing(Counts { pieces: 1, holes: 2 }) == "Spectacles"
  expect Client.traveler(1).thing(Counts { pieces: 2, holes: 1 }) == "A lock and its key"
}
