import math { tau }
import shading { Vec2, direction, vec2 }
import ../rules/units { TownId }
import ./island
import ./lessons { Lesson }
import ./scribbles { slash }
import ./towns

// Road 0 runs east from Firwood to Millrace.
fn firwood_apart() -> Policy {
  var policy = Policy()
  policy.draw_border(stroke.through([vec2(50, 10), vec2(40, 32), vec2(10, 36)]))
  policy
}

test "each road that a border cuts gets a customs house" {
  expect firwood_apart().law.crossings.map(c => (c.post.road, c.before, c.after, c.rate))
    == [(0, 1, 0, 25), (1, 1, 0, 25), (2, 1, 0, 25)]
}

test "a customs house stands within half a pace of the line that was drawn" {
  var policy = Policy()
  policy.draw_border(slash(50, 20, 50, 80))
  expect policy.law.crossings.size == 5
  for crossing in policy.law.crossings { expect (roads.place_of(crossing.post).x - 50).abs() < 0.2 }
}

test "a road that a border crosses three times gets three" {
  var policy = Policy()
  zigzag = [vec2(38, 0), vec2(38, 27), vec2(44, 27), vec2(44, 12), vec2(50, 12), vec2(50, 60)]
  policy.draw_border(stroke.through(zigzag))
  expect policy.law.crossings.filter(c => c.post.road == 0).map(c => c.after) == [0, 1, 0]
}

test "a border that passes right beside a town has a customs house on each of its roads" {
  town = each(towns.Town.all)
  var policy = Policy()
  corners = [vec2(0.1, -0.1), vec2(0.1, 0.1), vec2(-0.1, 0.1), vec2(-0.1, -0.1)]

  // This ring is less than a pace across, so it meets each road at its first or last pace.
  policy.draw_border(Stroke { points: corners.map(corner => town.at() + corner) })
  expect policy.atlas.towns_of(1) == [town]
  var expected = List<(Size, Size, Country)>()
  for index, road in roads.all {
    if road.from == Int(town) { expected.push((index, 0, 0)) }
    if road.to == Int(town) { expected.push((index, road.paces - 1, 1)) }
  }

  expect policy.law.crossings.map(c => (c.post.road, c.post.pace, c.after)) == expected
}

// Two places in the open sea that are some way apart, at about this bearing from the island.
fn offshore(bearing: Percent, heading: Percent) -> List<Vec2> {
  at = island.center + direction(F32(bearing) * tau / 100) * vec2(105, 80)
  [at, at + direction(F32(heading) * tau / 100) * 9]
}

test "a line that's drawn from the sea to the sea has customs houses only where it was drawn" (
  start: (Percent, Percent),
  corners: [(u8, u8); 4],
  end: (Percent, Percent),
) {
  line = stroke.through(
    offshore(start.0, start.1).reversed() + corners.map(scribbles.on_map) + offshore(end.0, end.1)
  )

  var policy = Policy()
  policy.draw_border(line) catch _ { return }
  for crossing in policy.law.crossings {
    expect line.points.any(at => (at - roads.place_of(crossing.post)).length() < stroke.spacing)
  }
}

type Tenths = Int where 10 <= it <= 40
type Radius = Int where 5 <= it <= 10

test "however often and whichever way a town is circled, it's an enclave with a house on each road" (
  id: TownId,
  radius: Radius,
  tenths: Tenths,
  start: Percent,
  is_clockwise: Bool,
) {
  (town, turns) = (towns.named(id), F32(if is_clockwise { tenths } else { -tenths }) / 10)
  var policy = Policy()
  policy.draw_border(scribbles.ring(town.at(), F32(radius), turns, start: F32(start) / 100))
  expect policy.atlas.towns_of(1) == [town]
  expect policy.law.crossings.size == roads.all.count(road => road.from == id or road.to == id)
  for crossing in policy.law.crossings {
    expect ((roads.place_of(crossing.post) - town.at()).length() - F32(radius)).abs() < 1
  }
}

test "after any scribbles, each road's crossings lead from one town's country to the other's" (
  lines: [[(u8, u8); 4]; 3],
  pair: (TownId, TownId),
) {
  var policy = scribbles.policy_from(lines)
  policy.remove_border(policy.law.owners[pair.0], policy.law.owners[pair.1])
  for index, road in roads.all {
    var country = policy.atlas.country_at(towns.named(road.from).at())
    for crossing in policy.law.crossings.filter(crossing => crossing.post.road == index) {
      expect crossing.before == country and crossing.after != country
      country = crossing.after
    }

    expect country == policy.atlas.country_at(towns.named(road.to).at())
  }
}

test "a crossing keeps its own rate when another border is drawn" {
  var policy = firwood_apart()
  policy.set_rate(policy.law.crossings[1].post, 70)
  policy.draw_border(stroke.through([vec2(120, 25), vec2(120, 80)]))
  expect policy.law.crossings.map(c => c.rate)[..4] == [25, 70, 25, 25]
  policy.set_every_rate(5)
  expect policy.law.crossings.all(c => c.rate == 5)
}

test "a new crossing charges the rate that was last set for all, and a union changes no rate" {
  var policy = firwood_apart()
  policy.set_every_rate(40)
  policy.set_rate(policy.law.crossings[0].post, 70)
  before = copy policy.law
  policy.draw_border(slash(120, 25, 120, 80))
  expect policy.law.crossings.size > 3 and policy.law.crossings[1..].all(c => c.rate == 40)
  policy.remove_border(0, 2)
  expect policy.law == before
}

test "removing a border leaves nothing of the country behind" {
  var policy = firwood_apart()
  policy.set_member(1, true)
  policy.remove_border(1, 0)
  expect policy == Policy()
}

test "every lesson can be drawn" {
  expect Lesson.all.map(lesson => lesson.policy().atlas.countries().size) == [1, 2, 3, 6]
}

// ## The club

fn members(policy: Policy) -> List<Int> {
  List.filled_by(most_countries, country => country).filter(it => policy.law.club.members[it])
}

// From west to east, country 1 has five towns, 0 has eleven, and 2 has three.
fn three_strips() -> Policy {
  var policy = Policy()
  policy.draw_border(slash(50, 20, 50, 80))
  policy.draw_border(slash(125.5, 20, 125.5, 80))
  policy.set_threshold(85)
  policy
}

test "when a member is split, the side with more towns stays in the club, and the other is outside" {
  var policy = three_strips()
  policy.set_member(1, true)
  policy.set_member(2, true)
  policy.draw_border(slash(20, 58, 45, 58))
  expect policy.atlas.towns_of(1) == [:firwood, :westhaven, :dovetail]
  expect policy.atlas.towns_of(3) == [:bobbin, :oakham]
  expect (members(policy), policy.law.club.threshold) == ([1, 2], 85)
}

test "a union is in the club if the country with more towns was" {
  var policy = three_strips()
  (member, (a, b)) = (each(0, 1), each((0, 1), (1, 0)))
  policy.set_member(member, true)
  policy.set_member(2, true)
  policy.remove_border(a, b)
  expect policy.atlas.countries() == [0, 2]
  expect members(policy) == (if member == 0 { [0, 2] } else { [2] })
  expect policy.law.club.threshold == 85
}

test "of two countries with as many towns, the one that's named first gives a union its standing" {
  var policy = three_strips()
  policy.draw_border(slash(20, 58, 45, 58))
  expect (policy.atlas.towns_of(1).size, policy.atlas.towns_of(2).size) == (3, 3)
  policy.set_member(2, true)
  (first, second) = each((1, 2), (2, 1))
  policy.remove_border(first, second)
  expect policy.atlas.towns_of(first).size == 6
  expect members(policy) == (if first == 2 { [2] } else { [] })
}

test "a new country is outside the club, though it takes the name of a member that's gone" {
  var policy = three_strips()
  policy.set_member(1, true)
  policy.remove_border(1, 0)
  policy.draw_border(slash(50, 20, 50, 80))
  expect policy.atlas.countries() == [0, 1, 2]
  expect members(policy) == []
}

test "the last union follows the larger country too, in its name and in the club" {
  var policy = three_strips()
  policy.draw_border(slash(90, 20, 90, 80))
  policy.remove_border(2, 3)
  policy.remove_border(1, 3)
  expect (policy.atlas.towns_of(0).size, policy.atlas.towns_of(3).size) == (6, 13)
  member = each(0, 3)
  policy.set_member(member, true)
  policy.remove_border(0, 3)
  expect policy.atlas.countries() == [3]
  expect members(policy) == (if member == 3 { [3] } else { [] })
}

// ## Tariffs

test "the starting maps have no tariffs" {
  expect each(Lesson.all).policy().law.tariffs.all(tariffs => tariffs == no_tariffs)
}

test "the crossings' sliders change no tariff" {
  var policy = Lesson.one_border.policy()
  policy.set_tariff(1, :boards, :rate(40))
  policy.set_every_rate(10)
  policy.set_rate(policy.law.crossings[0].post, 70)
  expect policy.law.tariffs[..2]
    == [no_tariffs, [:as_crossing, :rate(40), :as_crossing, :as_crossing]]
}

test "an enclave takes its country's tariffs, loses its own in a union, and leaves none to its name" {
  var policy = Lesson.one_border.policy()
  policy.set_tariff(0, :table, :rate(50))
  policy.draw_border(scribbles.ring(towns.Town.norwick.at(), 6, 1))
  expect policy.atlas.towns_of(2) == [:norwick]
  expect [0, 1, 2].map(country => policy.law.tariff(country, :table))
    == [:rate(50), :as_crossing, :rate(50)]

  policy.set_tariff(2, :table, :rate(5))
  (a, b) = each((0, 2), (2, 0))
  policy.remove_border(a, b)
  expect policy.law.tariff(0, :table) == :rate(50)

  policy.draw_border(scribbles.ring(towns.Town.kerf.at(), 6, 1))
  expect policy.atlas.towns_of(2) == [:kerf] and policy.law.tariffs[2] == no_tariffs
}

test "when one stroke splits two countries, each new one has its own parent's tariffs" {
  var policy = Lesson.one_border.policy()
  policy.set_tariff(0, :timber, :rate(10))
  policy.set_tariff(1, :legs, :rate(0))
  before = copy policy.law
  policy.draw_border(slash(0, 80, 160, 80))
  expect policy.atlas.countries().size == 4
  for town, country in policy.law.owners {
    expect policy.law.tariffs[country] == before.tariffs[before.owners[town]]
  }
}

test "a ban goes to both sides of a split, outlasts the crossings' sliders, and goes with its name" {
  var policy = Lesson.one_border.policy()
  policy.set_tariff(0, :legs, :banned)
  policy.draw_border(scribbles.ring(towns.Town.norwick.at(), 6, 1))
  policy.set_every_rate(60)
  policy.set_rate(policy.law.crossings[0].post, 70)
  expect [0, 1, 2].map(country => policy.law.bans(country, :legs)) == [true, false, true]

  policy.set_tariff(2, :timber, :banned)
  (a, b) = each((0, 2), (2, 0))
  policy.remove_border(a, b)
  expect Good.all.filter(good => policy.law.bans(0, good)) == [:legs]

  policy.draw_border(scribbles.ring(towns.Town.kerf.at(), 6, 1))
  expect policy.atlas.towns_of(2) == [:kerf] and policy.law.tariffs[2] == no_tariffs
}
