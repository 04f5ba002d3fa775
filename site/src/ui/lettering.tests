import ../map/lessons { Lesson }
import ../map/policy { Policy }
import ../map/scribbles
import ../rules/units { TownId }

// The letters' sizes on a phone, in a window of 1200 by 640, and on a large screen.
const ems = [em_at(2.3), em_at(5.1), em_at(12)]

fn check_names(atlas: Atlas, em: F32) {
  names = country_names(atlas, em)
  expect names.map(name => name.country) == atlas.countries()
  for name in names {
    expect atlas.country_at(name.at) == name.country and island.inland(name.at) > 0
    expect not Town.all.any(town => town_patch(town, em).overlaps(name.patch(em)))
    expect names.count(other => other.patch(em).overlaps(name.patch(em))) == 1
  }
}

test "on the starting maps, the whole of each name is on its country's land" {
  (atlas, em) = (each(Lesson.all).policy().atlas, em_at(5.1))
  check_names(atlas, em)
  for name in country_names(atlas, em) {
    for corner in [vec2(-1, -1), vec2(-1, 1), vec2(1, -1), vec2(1, 1)] {
      at = name.at + name.patch(em).half * corner
      expect atlas.country_at(at) == name.country and island.inland(at) > 0
    }
  }
}

test "however small an enclave is, its name is on it" {
  var policy = Policy()
  policy.draw_border(scribbles.ring(each(Town.all).at(), each(F32(2.5), 5, 9), 2))
  for em in ems { check_names(policy.atlas, em) }
}

test "a large country's name leaves room for that of a speck beside it" {
  var policy = Policy()
  for town in [Town.millrace, :spindle, :lathebury, :sawley, :plankford, :mortise, :tenon] {
    policy.draw_border(scribbles.ring(town.at(), 2.5, 2))
  }

  for em in ems { check_names(policy.atlas, em) }
}

test "after any scribbles, each name is on its land and clear of the others" (
  lines: [[(u8, u8); 4]; 5],
  pair: (TownId, TownId),
) {
  set_time_limit(120s)
  var policy = Policy()
  for corners in lines {
    policy.draw_border(scribbles.line(corners)) catch _ { continue }
  }

  policy.remove_border(policy.law.owners[pair.0], policy.law.owners[pair.1])
  for em in ems { check_names(policy.atlas, em) }
}
