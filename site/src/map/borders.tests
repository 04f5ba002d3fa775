import shading { vec2 }
import ./stroke

test "a border runs from coast to coast, and a second one stops where it meets the first" {
  halves = Atlas().divided(stroke.through([vec2(50, 40), vec2(50, 60)]))
  first = of(halves)
  expect first.all(piece => (piece.from.x - 50).abs() < 0.01 and 0 < piece.from.y < 110)
  expect first.any(piece => piece.from.y < 12) and first.any(piece => piece.to.y > 98)

  thirds = halves.divided(stroke.through([vec2(20, 58), vec2(45, 58)]))
  expect of(thirds).any(piece => piece.from.x < 15) and of(thirds).all(piece => piece.to.x < 52)
  expect of(thirds.united(1, 2)) == first
}
