import math
import shading { vec2 }
import ../rules/units { TownId }
import ./scribbles { on_map, slash }

test "a short slash runs on to both coasts, whichever way it's drawn" {
  atlas = Atlas().divided(each(slash(50, 40, 50, 60), slash(50, 60, 50, 40)))
  expect atlas.towns_of(1) == [:firwood, :westhaven, :dovetail, :bobbin, :oakham]
  expect atlas.countries() == [0, 1]
}

test "a loop makes an enclave" {
  ring = stroke.through([vec2(75, 62), vec2(95, 62), vec2(95, 80), vec2(75, 80), vec2(75, 66)])
  expect Atlas().divided(ring).towns_of(1) == [:mortise]
}

test "so does a loop that goes on past its start" {
  line = scribbles.ring(Town.mortise.at(), 10, each(1.6, 2.0))
  expect Atlas().divided(line).towns_of(1) == [:mortise]
}

test "a hook at the end of a line, out at sea, doesn't come back to cut the island again" {
  hooked = stroke.through([vec2(50, 0), vec2(50, 116), vec2(58, 112)])
  expect Atlas().divided(hooked).towns_of(1) == [:firwood, :westhaven, :dovetail, :bobbin, :oakham]
}

test "a winding line from coast to coast isn't closed across the island as if it were a ring" {
  winding = stroke.through([
    vec2(80, 0), vec2(80, 10), vec2(140, 14), vec2(140, 33), vec2(22, 33), vec2(22, 58),
    vec2(138, 58), vec2(138, 80), vec2(80, 80), vec2(80, 112),
  ])

  expect Atlas().divided(winding).towns_of(1)
    == [:dovetail, :lathebury, :sawley, :tenon, :eastmart, :kerf, :yewdale]
}

test "from anywhere at sea, the way out from the island's center meets no more than the shore" {
  for bearing in 0..720 {
    way = shading.direction(F32(bearing) * math.tau / 720)
    places = List.filled_by(240, k => island.center + way * F32(k) / 2)
    coast = places.find_where(island.is_at_sea) else panic("the sea is all round")
    expect places[coast..].all(at => island.inland(at) < 2)
  }
}

test "a slash divides only the countries that it really runs through" {
  halves = Atlas().divided(slash(50, 40, 50, 60))
  expect halves.divided(slash(20, 58, 55, 58)).towns_of(2) == [:bobbin, :oakham]
  expect halves.divided(slash(20, 58, 55, 58)).countries().size == 3
  expect halves.divided(slash(20, 58, 75, 58)).countries().size == 4
}

test "a slash that goes right through a narrow country divides it" {
  strips = Atlas().divided(slash(54, 0, 54, 110)).divided(slash(61, 0, 61, 110))
  expect strips.towns_of(2) == [:millrace, :plankford]
  expect strips.divided(slash(40, 55, 75, 55)).towns_of(2).size == 1

  // A hand that only overshoots into it doesn't.
  expect strips.divided(slash(20, 55, 60, 55)).towns_of(2).size == 2
}

test "a slash from coast to coast leaves no country with towns on both sides of it" (
  x: u8,
  widths: [u8; 2],
  y: u8,
) {
  var atlas = Atlas(), edge = F32(Int(x) * 67 % 110) + 20.5
  for width in [0] + widths[..] {
    edge += F32(3 + width % 12)
    atlas = atlas.divided(slash(edge, 0, edge, 115)) catch _ { continue }
  }

  across = F32(Int(y) * 43 % 74) + 17.5
  split = atlas.divided(slash(-5, across, 170, across)) catch _ { atlas }
  for country in split.countries() {
    own = split.towns_of(country)
    expect own.all(town => town.y < across) or own.all(town => town.y > across)
  }
}

test "a stroke that parts no towns is refused" {
  expect Atlas().divided(slash(50, 40, 50, 44)) fails Refusal.too_short
  expect Atlas().divided(slash(50, 9, 110, 9)) fails Refusal.divides_no_towns
}

test "a ninth country is refused until two have united" {
  var atlas = Atlas()
  for x in [25, 35, 50, 62, 80, 90, 105] { atlas = atlas.divided(slash(F32(x), 20, F32(x), 80)) }
  expect atlas.countries().size == 8
  expect atlas.divided(slash(120, 20, 120, 80)) fails Refusal.too_many_countries

  union = atlas.united(1, 2)
  expect union.towns_of(2) == [:firwood, :westhaven, :bobbin]
  expect union.divided(slash(120, 20, 120, 80)).countries().size == 8
}

type Change = draw([(u8, u8); 3]) | unite(Country, Country)

test "after any scribbles, every place is in a country that has a town" (
  changes: [Change; 5],
  x: u8,
  y: u8,
) {
  var atlas = Atlas()
  for change in changes {
    atlas = match change {
      :draw(corners) => atlas.divided(scribbles.line(corners)) catch _ { continue }
      :unite(a, b) => atlas.united(a, b)
    }
  }

  expect atlas.owners.has(atlas.country_at(on_map((x, y))))
}

test "a border splits each country in two at most, and the side with more towns keeps its name" (
  lines: [[(u8, u8); 3]; 4],
) {
  var atlas = Atlas()
  for corners in lines {
    split = atlas.divided(scribbles.line(corners)) catch _ { continue }
    expect split.countries().size > atlas.countries().size
    expect split.owners[..] == Town.all.map(town => split.country_at(town.at()))
    for country in atlas.countries() {
      (had, has) = (atlas.towns_of(country), split.towns_of(country))
      gone = had.filter(town => not has.has(town))
      expect has.all(town => had.has(town)) and gone.size <= has.size
      if gone.first() is some(town) { expect split.towns_of(split.owners[Int(town)]) == gone }
    }

    atlas = split
  }
}

test "a union gives the larger country all of the other's land, and moves nothing else" (
  lines: [[(u8, u8); 3]; 3],
  pairs: [(TownId, TownId); 3],
  place: (u8, u8),
) {
  var atlas = Atlas()
  for corners in lines {
    atlas = atlas.divided(scribbles.line(corners)) catch _ { continue }
  }

  for (one, other) in pairs {
    (a, b) = (atlas.owners[one], atlas.owners[other])
    kept = if atlas.towns_of(b).size > atlas.towns_of(a).size { b } else { a }
    union = atlas.united(a, b)
    for at in Town.all.map(town => town.at()) + [on_map(place)] {
      was = atlas.country_at(at)
      expect union.country_at(at) == (if was == a or was == b { kept } else { was })
    }

    expect union.owners[..] == Town.all.map(town => union.country_at(town.at()))
    atlas = union
  }
}

test "a border that's drawn and removed many times doesn't weigh the map down" {
  halves = Atlas().divided(slash(90, 20, 90, 80))
  var atlas = copy halves
  for _ in 0..20 { atlas = atlas.divided(slash(35, 20, 35, 80)).united(0, 2) }
  expect atlas.corners.size == halves.corners.size
}

test "removing the newest borders gives back the map that they were drawn on, and no more" (
  lines: [[(u8, u8); 3]; 4],
  place: (u8, u8),
) {
  var atlas = Atlas(), earlier = List<Atlas>()
  for corners in lines {
    split = atlas.divided(scribbles.line(corners)) catch _ { continue }
    earlier.push(replace(edit atlas, split))
  }

  for before in reverse earlier {
    for town in 0..town_count {
      atlas = atlas.united(before.owners[town], atlas.owners[town])
    }

    expect atlas.country_at(on_map(place)) == before.country_at(on_map(place))
    expect atlas.owners == before.owners
    expect atlas.cuts.size == before.cuts.size and atlas.corners == before.corners
  }
}

test "a stroke that only passes a country at sea leaves it whole" {
  // This comes in from the western sea and stops at the coast. Carried on, it would part towns.
  expect Atlas().divided(slash(-20, 58, 4, 58)) fails Refusal.divides_no_towns
}

test "an endless scribble runs out of ink" {
  expect stroke.through(List.filled_by(99, k => vec2(F32(k % 2 * 150), F32(k)))).points.size == 400
}
