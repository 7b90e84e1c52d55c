test "zooming keeps the place under the pointer still, and dragging takes it along" {
  var eye = Camera()
  held = eye.place_at(400.0, 300.0)
  eye.follow(Motion { x: 400.0, y: 300.0, scale: 3.0 })
  expect eye.zoom == 3 and (eye.place_at(400.0, 300.0) - held).length() < 0.01
  eye.follow(Motion { x: 450.0, y: 280.0, dx: 50.0, dy: -20.0 })
  expect (eye.place_at(450.0, 280.0) - held).length() < 0.01
}

test "the valley can't be dragged out of sight" {
  var eye = Camera()
  eye.zoom_by(4.0)
  eye.follow(Motion { x: 0.0, y: 0.0, dx: 90_000.0 })
  expect (eye.shown().top_left.x + 49).abs() < 0.01
  eye.zoom_by(0.0)
  expect eye.zoom == 1 and (eye.shown().top_left - Camera().shown().top_left).length() < 0.01
}

test "any spot can be brought into view, at any zoom and in any window" {
  var eye = Camera()
  (width, height) = each((1440.0, 810.0), (360.0, 700.0))
  eye.resize(width, height)
  eye.zoom_by(each(1.0, 3.0, 10.0))
  for at in spot.everywhere.filter(at => at.x % 8 == 0 and at.y % 8 == 0) {
    eye.keep_in_view(meters(at))
    expect eye.shows(meters(at))
  }

  expect eye.shows(meters(Spot { x: 0, y: 0 })) == (eye.zoom == 1)
}
