test "zooming keeps the place under the pointer, and zooming out shows the whole island again" {
  var camera = Camera { window: vec2(900, 600) }
  place = camera.to_map(vec2(300, 200))
  camera.follow(Motion { x: 300.0, y: 200.0, scale: 2.0 })
  expect camera.zoom == 2 and (camera.to_pixel(place) - vec2(300, 200)).length() < 0.01

  camera.follow(Motion { x: 0.0, y: 0.0, dx: 5000.0, scale: 0.0 })
  expect camera == Camera { window: vec2(900, 600) }
}
