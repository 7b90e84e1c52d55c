test "zooming keeps the place under the pointer still, and dragging takes it along" {
  var eye = Camera()
  held = eye.place_at(400.0, 300.0)
  eye.follow(Motion { x: 400.0, y: 300.0, scale: 3.0 })
  expect eye.zoom == 3 and (eye.place_at(400.0, 300.0) - held).length() < 0.01
  eye.follow(Motion { x: 450.0, y: 280.0, dx: 50.0, dy: -20.0 })
  expect (eye.place_at(450.0, 280.0) - held).length() < 0.01
}

test "the valley can't be dragged out of sight" {
  var eye = Camera()
  eye.zoom_by(4.0)
  eye.follow(Motion { x: 0.0, y: 0.0, dx: 90_000.0 })
  expect (eye.shown().top_left.x + 49).abs() < 0.01
  eye.zoom_by(0.0)
  expect eye.zoom == 1 and (eye.shown().top_left - Camera().shown().top_left).length() < 0.01
}
