// Turns a line that someone drew into a closed outline, which has an inside and an outside.
import math { pi, tau }
import shading { Vec2, direction, mix, modulo }
import ./island

// The distance between a stroke's points.
pub const spacing = 2.5

// An open stroke is closed this far out to sea.
const horizon = 600

// The ink runs out after about six times the island's width. The map is redrawn as a stroke grows,
// and an endless scribble would make that too slow.
const most_points = 400

pub data Stroke { points: List<Vec2> }

// A stroke that joins these corners by straight lines.
pub fn through(corners: [Vec2]) -> Stroke {
  var stroke = Stroke { points: [] }
  for corner in corners { _ = stroke.reach(corner) }
  stroke
}

// Adds points toward this place, and returns false if it added none.
pub fn Stroke.reach(edit self, goal: Vec2) -> Bool {
  before = @points.size
  if before == 0 { @points.push(goal) }
  while @points.last() is some(tip) and (goal - tip).length() >= spacing {
    if @points.size == most_points { break }
    @points.push(tip + (goal - tip).normalize_or_zero() * spacing)
  }

  @points.size > before
}

// Whether it comes back toward its start.
pub fn Stroke.is_ring(self) -> Bool {
  (some(first), some(last)) = (@points.first(), @points.last()) else return false
  (last - first).length() < F32(@points.size) * spacing * 0.25
}

// A ring is closed as a loop, unless it runs from the sea to the sea and so is a whole border
// already. Any other stroke is carried on from both ends, and closed far out at sea. A stroke
// that's too short to have a direction gives none.
pub fn Stroke.outline(self) -> List<Vec2>? {
  count = @points.size
  if count < 4 { return none }
  (first, last) = (@points[0], @points[count - 1])
  if @is_ring() and not (island.is_at_sea(first) and island.is_at_sea(last)) { return @points }

  (far_start, far_end) = (beyond(first, @points[3]), beyond(last, @points[count - 4]))
  @points + [far_end] + round_the_horizon(far_end, far_start) + [far_start]
}

// An end that's on land goes straight on. One that's at sea goes away from the island.
fn beyond(tip: Vec2, behind: Vec2) -> Vec2 {
  from = if island.is_at_sea(tip) { island.center } else { behind }
  tip + (tip - from).normalize_or_zero() * horizon
}

// This goes the shorter way, or a ring that begins at sea could take in the whole island.
fn round_the_horizon(from: Vec2, to: Vec2) -> List<Vec2> {
  start = bearing(from)
  end = start + modulo(bearing(to) - start + pi, tau) - pi
  List.filled_by(5, k => island.center + direction(mix(start, end, F32(k + 1) / 6)) * horizon)
}

fn bearing(at: Vec2) -> F32 { (at.y - island.center.y).atan2(at.x - island.center.x) }

// How many times an outline goes round a place, one way less the other. It counts where the outline
// crosses a ray from the place. The outline is corners[start..end].
pub fn winding(corners: [Vec2], start: Size, end: Size, at: Vec2) -> i32 {
  var turns: i32 = 0, from = corners[end - 1]
  for k in start..end {
    to = corners[k]
    if (from.y > at.y) != (to.y > at.y) and ((to - from).cross(at - from) > 0) == (to.y > from.y) {
      turns += if to.y > from.y { 1 } else { -1 }
    }

    from = to
  }

  turns
}
