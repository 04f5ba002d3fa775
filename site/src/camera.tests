import ./map/scribbles

test "zooming keeps the place under the pointer, and zooming out shows the whole island again" {
  var camera = Camera { window: vec2(900, 600) }
  place = camera.to_map(vec2(300, 200))
  camera.follow(Motion { x: 300.0, y: 200.0, scale: 2.0 })
  expect camera.zoom == 2 and (camera.to_pixel(place) - vec2(300, 200)).length() < 0.01

  camera.follow(Motion { x: 0.0, y: 0.0, dx: 5000.0, scale: 0.0 })
  expect camera == Camera { window: vec2(900, 600) }
}

test "a place on the map can be brought into view at any zoom" (place: (u8, u8), zoom: u8) {
  var camera = Camera { window: vec2(800, 500), zoom: 1 + F32(zoom % 31) / 10 }
  at = scribbles.on_map(place)
  camera.bring_into_view(at)
  pixel = camera.to_pixel(at)
  expect 0 <= pixel.x <= 800 and 0 <= pixel.y <= 500
}
