// The roads between the towns, and the curves that they follow.
import math { pi }
import shading { Vec2, random, sin }
import ../rules/customs { Post }
import ../rules/transport { Road }
import ./towns { Town }

const pace_length = 0.33

const neighbors: List<(Town, List<Town>)> = [
  (:firwood, [:millrace, :westhaven, :dovetail]),
  (:millrace, [:norwick, :lathebury]),
  (:norwick, [:spindle, :lathebury, :sawley]),
  (:spindle, [:larchfell, :sawley]),
  (:larchfell, [:tenon]),
  (:westhaven, [:dovetail, :bobbin]),
  (:dovetail, [:lathebury, :plankford]),
  (:lathebury, [:sawley, :plankford, :mortise]),
  (:sawley, [:tenon]),
  (:tenon, [:whittle, :eastmart]),
  (:bobbin, [:plankford, :oakham]),
  (:plankford, [:mortise, :southgate]),
  (:mortise, [:whittle, :southgate, :kerf]),
  (:whittle, [:eastmart, :yewdale, :kerf]),
  (:eastmart, [:yewdale]),
  (:oakham, [:southgate]),
  (:southgate, [:kerf]),
  (:kerf, [:yewdale]),
]

pub const all: List<Road> = neighbors.flat_map(((from, ends)) => ends.map(to => between(from, to)))

fn between(from: Town, to: Town) -> Road {
  paces = ((to.at() - from.at()).length() / pace_length).to_int_clamped(1, 1000)
  Road { from: Int(from), to: Int(to), paces }
}

// The place that's this many paces from the road's start.
pub fn point(index: Size, paces: F32) -> Vec2 {
  road = all[index]
  (start, end) = (towns.named(road.from).at(), towns.named(road.to).at())
  along = paces / F32(road.paces)
  bow = sin(along * pi) * (random(index + 40) - 0.5) * 5
  wiggle = sin(along * 2 * pi) * (random(index + 90) - 0.5) * 2.4
  start.mix(end, along) + (end - start).normalize_or_zero().perpendicular() * (bow + wiggle)
}

// The way that the road runs there, toward its end.
pub fn heading(index: Size, paces: F32) -> Vec2 {
  (point(index, paces + 1) - point(index, paces - 1)).normalize_or_zero()
}

// A border that's at a post lies between that pace and the next.
pub fn place_of(post: Post) -> Vec2 { point(post.road, F32(post.pace) + 0.5) }

pub fn ends_of(index: Size) -> Text {
  "{towns.named(all[index].from).title} and {towns.named(all[index].to).title}"
}
