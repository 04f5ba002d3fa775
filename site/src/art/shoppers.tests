import test_tabs
import ../viewer { is_painted }

test "a bubble floats over a market that has just sold a table" with test_tabs {
  set_time_limit(12m)
  tab = viewer.open()
  world = viewer.play_for(tab, 2s, viewer.first_law())
  places = world.books.recent.filter_map(entry => {
    age = world.seconds_since(entry.at) / bubble_seconds
    if entry.event is :table_sold(town, _) and 0.1 < age < 0.8 {
      bubble_place(town, 1, age)
    } else {
      none
    }
  })

  expect not places.is_empty()
  for at in places { expect is_painted(tab, at + vec2(0, 0.8), 0xffffff) }
}
