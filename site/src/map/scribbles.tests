// Strokes for the tests that draw at random.
import shading { Vec2, vec2 }
import ./stroke { Stroke }

// Generated numbers lean toward small ones, so this scatters them over the map.
pub fn on_map(pair: (u8, u8)) -> Vec2 {
  vec2(F32(Int(pair.0) * 67 % 160), F32(Int(pair.1) * 43 % 110))
}

pub fn line(corners: [(u8, u8)]) -> Stroke { stroke.through(corners.map(on_map)) }

pub fn slash(x1: F32, y1: F32, x2: F32, y2: F32) -> Stroke {
  stroke.through([vec2(x1, y1), vec2(x2, y2)])
}
