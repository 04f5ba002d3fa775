// Turns a line that someone drew into a closed outline, which has an inside and an outside.
import math { tau }
import shading { Vec2, direction, mix, modulo }
import ./island

// The distance between a stroke's points.
pub const spacing = 2.5

// An open stroke is closed this far out to sea.
const horizon = 600

// The ink runs out after about six times the island's width. The map is redrawn as a stroke grows,
// and an endless scribble would make that too slow.
const most_points = 400

pub data Stroke { points: List<Vec2> }

// A stroke that joins these corners by straight lines.
pub fn through(corners: [Vec2]) -> Stroke {
  var stroke = Stroke { points: [] }
  for corner in corners { _ = stroke.reach(corner) }
  stroke
}

// Adds points toward this place, and returns false if it added none.
pub fn Stroke.reach(edit self, goal: Vec2) -> Bool {
  before = @points.size
  if before == 0 { @points.push(goal) }
  while @points.last() is some(tip) and (goal - tip).length() >= spacing {
    if @points.size == most_points { break }
    @points.push(tip + (goal - tip).normalize_or_zero() * spacing)
  }

  @points.size > before
}

// A stroke that comes back toward its start is closed as a loop. Any other is carried straight on
// from both ends, and closed out at sea. A stroke that's too short to have a direction gives none.
pub fn Stroke.outline(self) -> List<Vec2>? {
  count = @points.size
  if count < 4 { return none }
  (first, last) = (@points[0], @points[count - 1])
  if (last - first).length() < F32(count) * spacing * 0.25 { return @points }

  far_start = first + (first - @points[3]).normalize_or_zero() * horizon
  far_end = last + (last - @points[count - 4]).normalize_or_zero() * horizon
  @points + [far_end] + round_the_horizon(far_end, far_start) + [far_start]
}

fn round_the_horizon(from: Vec2, to: Vec2) -> List<Vec2> {
  start = bearing(from)
  end = start + modulo(bearing(to) - start, tau)
  List.filled_by(5, k => island.center + direction(mix(start, end, F32(k + 1) / 6)) * horizon)
}

fn bearing(at: Vec2) -> F32 { (at.y - island.center.y).atan2(at.x - island.center.x) }

// A place is inside an outline if a ray from it crosses the outline an odd number of times. That
// gives an answer even for a scribble that crosses itself. The outline is corners[start..end].
pub fn encloses(corners: [Vec2], start: Size, end: Size, at: Vec2) -> Bool {
  var is_inside = false, from = corners[end - 1]
  for k in start..end {
    to = corners[k]
    if (from.y > at.y) != (to.y > at.y) and ((to - from).cross(at - from) > 0) == (to.y > from.y) {
      is_inside = not is_inside
    }

    from = to
  }

  is_inside
}
