import ./stitches { Symbol }

// Draws a symbol whose top is over the origin, with a foot at each x.
fn drawn(symbol: Symbol, xs: [Int]) -> List<Stroke> {
  feet = xs.map(x => Place { kind: :stitch, first: x, last: x })
  placed = Placed { top: vec2(0.0, 2.0), feet: xs.map(x => vec2(F64(x), 0.0)) }
  draw(Stitch { symbol, feet }, placed, vec2(1.0, 0.0))
}

fn figures(symbol: Symbol, xs: [Int]) -> Text {
  drawn(symbol, xs).map(stroke => "{stroke.figure}").join(" ")
}

test "each stitch has its standard symbol" {
  expect figures(:chain, []) == "oval"
  expect figures(:post(:slip), [0]) == "dot"
  expect figures(:chain_post(3, :double), [0]) == "oval oval oval"
  expect [Kind.single, :half_double, :double, :treble, :double_treble].map(
    kind => drawn(:post(kind), [0]).size
  ) == [2, 2, 3, 4, 5]
}

test "a single crochet is crossed in its middle, and a half double at its top" {
  expect drawn(:post(:single), [0])[1].points.all(point => 1.0 < point.y < 1.3)
  expect drawn(:post(:half_double), [0])[1].points.all(point => point.y == 2.0)
}

test "stitches that are worked together share one top, and each leg points to its own stitch" {
  strokes = drawn(:post(:double), [-1, 0, 1])
  expect strokes.size == 3 + 3 + 1
  for index, leg in strokes[..3] {
    target = vec2(F64(index - 1), 0.0)
    expect leg.points[1] == vec2(0.0, 2.0)
    expect (leg.points[1] - target).cross(leg.points[0] - target).abs() < 1e-9
    expect (leg.points[0] - target).length() < 0.4
  }
}

test "a cluster's outer legs bow" {
  expect figures(:post(:half_double), [0, 0, 0]) == "curve line curve line"
}
