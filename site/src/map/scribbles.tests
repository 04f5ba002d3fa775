// Strokes for the tests that draw at random.
import math { tau }
import shading { Vec2, direction, vec2 }
import ./policy { Policy }
import ./stroke { Stroke }

// Generated numbers lean toward small ones, so this scatters them over the map.
pub fn on_map(pair: (u8, u8)) -> Vec2 {
  vec2(F32(Int(pair.0) * 67 % 160), F32(Int(pair.1) * 43 % 110))
}

pub fn line(corners: [(u8, u8)]) -> Stroke { stroke.through(corners.map(on_map)) }

// The open island, once each of these lines has been drawn on it or refused.
pub fn policy_from(lines: [[(u8, u8); 4]]) -> Policy {
  var made = Policy()
  for corners in lines {
    made.draw_border(line(corners)) catch _ { continue }
  }

  made
}

pub fn slash(x1: F32, y1: F32, x2: F32, y2: F32) -> Stroke {
  stroke.through([vec2(x1, y1), vec2(x2, y2)])
}

// `start` and `turns` are in whole turns, and the ring goes the other way if `turns` is negative.
pub fn ring(center: Vec2, radius: F32, turns: F32, start: F32 = 0) -> Stroke {
  stroke.through(
    List.filled_by(101, k => center + direction((start + turns * F32(k) / 100) * tau) * radius)
  )
}
