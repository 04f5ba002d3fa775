import shading { vec2 }
import ./map/lessons { Lesson }
import ./map/policy { Policy }
import ./map/scribbles
import ./map/stroke
import ./rules/units { Percent }

// The goals that are met in three minutes, if this policy is adopted on the first screen.
fn met_under(take chosen: Policy, rate: Percent) -> List<Goal> {
  chosen.set_every_rate(rate)
  var world = World(Lesson.one_border.policy().law), met = Set<Goal>()
  for _ in 0..180 {
    world.advance(chosen.law, 1.0)
    for goal in Goal.all.filter(goal => goal.is_met(world, chosen.law)) { met.add(goal) }
  }

  Goal.all.filter(goal => met.has(goal))
}

test "no goal is met by doing nothing, or by removing every border" {
  expect met_under(Lesson.one_border.policy(), 25) == []
  expect met_under(Policy(), 25) == []
}

test "a little-used border that charges nothing hasn't been taxed until it's quiet" {
  var free = Policy()
  free.draw_border(scribbles.ring(Town.oakham.at(), 8, 1))
  expect met_under(free, 0) == []
}

test "every goal can be met" {
  set_time_limit(120s)
  expect met_under(Lesson.the_club.policy(), 25) == [:duty_free]
  expect met_under(Lesson.one_border.policy(), 100).has(:quiet_border)
  expect met_under(Lesson.patchwork.policy(), 10).has(:four_flags)
  expect met_under(Lesson.patchwork.policy(), 80).has(:full_coffers)
  expect met_under(Lesson.patchwork.policy(), 100).has(:dear_tables)

  var southeast = Policy()
  southeast.draw_border(stroke.through([vec2(25, 80), vec2(68, 79), vec2(78, 58), vec2(150, 57)]))
  expect met_under(southeast, 60).has(:boom_town)
}
