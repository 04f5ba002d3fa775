import test_tabs
import ../map/lessons { Lesson }
import ../viewer

test "a ring of stars opens round a table that goes through free" with test_tabs {
  set_time_limit(12m)
  law = Lesson.the_club.policy().law
  var ahead = viewer.first_world(), time = 300ms
  while not ahead.books.inspections().any(seen => seen.verdict is :exempt) {
    ahead.advance(law, 0.1)
    time += 100ms
  }

  tab = viewer.open()
  tab.click("A club")
  world = viewer.play_for(tab, time, law)
  var stars = List<Vec2>()
  for entry in world.books.recent {
    if entry.event is :inspected(seen) and seen.verdict is :exempt {
      stars.push(star_place(roads.place_of(seen.crossing.post), 0, world.seconds_since(entry.at)))
    }
  }

  expect viewer.is_gold(tab, stars[0])
}
