import ./fixtures { at }

test "the cursor moves in round steps, which are finer after zooming in" {
  var viewport = Viewport.fitting([at(0, 0), at(50, 40)])
  expect viewport.center() == at(25, 20)
  expect viewport.stepped(Point { x: 3.2, y: 7.7 }, 2, 0) == Point { x: 5, y: 7.7 }
  viewport.zoom(at(3, 3), 0.25)
  expect viewport.stepped(at(3, 3), 0, -1) == Point { x: 3, y: 2.8 }
}

test "the view pans only when the point would leave it" {
  var viewport = Viewport.fitting([at(0, 0), at(100, 100)])
  viewport.follow(at(100, 0))
  expect viewport.center() == at(50, 50)
  viewport.follow(at(155, 0))
  expect viewport.center() == at(100, 50)
}

test "the cursor can move at any zoom, over any track" (points: List<Point>, zooms_in: Bool) {
  var viewport = Viewport.fitting(points)
  for _ in 0..50 {
    center = viewport.center()
    expect viewport.stepped(center, 1, 0).x > viewport.stepped(center, -1, 0).x
    viewport.zoom(center, if zooms_in { 0.5 } else { 2.0 })
  }
}
