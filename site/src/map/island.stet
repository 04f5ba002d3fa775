// The shape of the land. The CPU and the shaders both use it, so they agree on where the coast is.
import shading { Vec2, noise, sqrt, vec2 }

// The map's width and height, in the units that every place is given in.
pub const size: Vec2 = vec2(168, 118)
pub const center: Vec2 = vec2(81, 55)
pub const top_left: Vec2 = center - size / 2

// Roughly how far a place is from the water. It's negative at sea and in the lake.
pub fn inland(at: Vec2) -> F32 {
  ragged = raggedness(at)
  lake = ((at - vec2(93, 56)) * vec2(0.6, 1)).length() - 5
  min(inside_coast(at) + ragged, lake + ragged * 0.4)
}

// The lake doesn't count.
pub fn is_at_sea(at: Vec2) -> Bool { inside_coast(at) + raggedness(at) < 0 }

fn raggedness(at: Vec2) -> F32 {
  (noise(at * 0.07 + 3) - 0.5) * 7 + (noise(at * 0.21 + 9) - 0.5) * 2.6
}

fn inside_coast(at: Vec2) -> F32 {
  east_bay = vec2(min(at.x - 160, 0), at.y - 44).length() - 12
  west_bay = vec2(max(at.x - 8, 0), min(at.y - 84, 0)).length() - 13
  min(inside_outline(at), min(east_bay, west_bay))
}

// The island's outline is halfway between an oval and a rectangle.
fn inside_outline(at: Vec2) -> F32 {
  reach = (at - center) / vec2(77, 52)
  boxy = sqrt((reach * reach).length())
  (1 - (boxy * 0.65 + reach.length() * 0.35)) * 56
}
