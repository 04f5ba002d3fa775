import shading { vec2 }

fn slash(x1: F32, y1: F32, x2: F32, y2: F32) -> Stroke {
  stroke.through([vec2(x1, y1), vec2(x2, y2)])
}

test "a short slash runs on to both coasts, whichever way it's drawn" {
  atlas = Atlas().divided(each(slash(50, 40, 50, 60), slash(50, 60, 50, 40)))
  expect atlas.towns_of(1) == [:firwood, :westhaven, :dovetail, :bobbin, :oakham]
  expect atlas.countries() == [0, 1]
}

test "a loop makes an enclave" {
  ring = stroke.through([vec2(75, 62), vec2(95, 62), vec2(95, 80), vec2(75, 80), vec2(75, 66)])
  expect Atlas().divided(ring).towns_of(1) == [:mortise]
}

test "a slash divides only the countries that it really runs through" {
  halves = Atlas().divided(slash(50, 40, 50, 60))
  expect halves.divided(slash(20, 58, 55, 58)).towns_of(2) == [:bobbin, :oakham]
  expect halves.divided(slash(20, 58, 55, 58)).countries().size == 3
  expect halves.divided(slash(20, 58, 75, 58)).countries().size == 4
}

test "a stroke that parts no towns is refused" {
  expect Atlas().divided(slash(50, 40, 50, 44)) fails Refusal.too_short
  expect Atlas().divided(slash(50, 9, 110, 9)) fails Refusal.divides_no_towns
}

test "a ninth country is refused until two have united" {
  var atlas = Atlas()
  for x in [25, 35, 50, 62, 80, 90, 105] { atlas = atlas.divided(slash(F32(x), 20, F32(x), 80)) }
  expect atlas.countries().size == 8
  expect atlas.divided(slash(120, 20, 120, 80)) fails Refusal.too_many_countries

  union = atlas.united(1, 2)
  expect union.towns_of(2) == [:firwood, :westhaven, :bobbin]
  expect union.divided(slash(120, 20, 120, 80)).countries().size == 8
}

type Change = draw([(u8, u8); 3]) | unite(Country, Country)

test "after any scribbles, every place is in a country that has a town" (
  changes: [Change; 5],
  x: u8,
  y: u8,
) {
  var atlas = Atlas()
  for change in changes {
    atlas = match change {
      :draw(corners) => atlas.divided(stroke.through(corners.map(on_map))) catch _ { continue }
      :unite(a, b) => atlas.united(a, b)
    }
  }

  expect atlas.owners.has(atlas.country_at(on_map((x, y))))
}

// Generated numbers lean toward small ones, so this scatters them over the map.
fn on_map(pair: (u8, u8)) -> Vec2 {
  vec2(F32(Int(pair.0) * 67 % 160), F32(Int(pair.1) * 43 % 110))
}
