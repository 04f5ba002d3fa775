import shading { vec2 }
import ./lessons { Lesson }

// Road 0 runs east from Firwood to Millrace.
fn firwood_apart() -> Policy {
  var policy = Policy()
  policy.draw_border(stroke.through([vec2(50, 10), vec2(40, 32), vec2(10, 36)]))
  policy
}

test "each road that a border cuts gets a customs house" {
  expect firwood_apart().law.crossings.map(c => (c.post.road, c.before, c.after, c.rate))
    == [(0, 1, 0, 25), (1, 1, 0, 25), (2, 1, 0, 25)]
}

test "a road that a border crosses three times gets three" {
  var policy = Policy()
  zigzag = [vec2(38, 0), vec2(38, 27), vec2(44, 27), vec2(44, 12), vec2(50, 12), vec2(50, 60)]
  policy.draw_border(stroke.through(zigzag))
  expect policy.law.crossings.filter(c => c.post.road == 0).map(c => c.after) == [0, 1, 0]
}

test "a crossing keeps its own rate when another border is drawn" {
  var policy = firwood_apart()
  policy.set_rate(policy.law.crossings[1].post, 70)
  policy.draw_border(stroke.through([vec2(120, 25), vec2(120, 80)]))
  expect policy.law.crossings.map(c => c.rate)[..4] == [25, 70, 25, 25]
  policy.set_every_rate(5)
  expect policy.law.crossings.all(c => c.rate == 5)
}

test "removing a border leaves nothing of the country behind" {
  var policy = firwood_apart()
  policy.set_member(1, true)
  policy.remove_border(1, 0)
  expect policy == Policy()
}

test "every lesson can be drawn" {
  expect Lesson.all.map(lesson => lesson.policy().atlas.countries().size) == [1, 2, 3, 6]
}
