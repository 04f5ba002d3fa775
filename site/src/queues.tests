// Watches the wagons that wait at the towns, on the real island.
import ./map/lessons { Lesson }
import ./rules/customs { Law, Tariffs }
import ./rules/units { Percent, most_countries, ticks_per_second }
import ./world { World }

// Expects every wagon to keep its turn, and returns the most ticks for which one stood still.
fn longest_wait(law: Law, seconds: Int) -> Int {
  var economy = copy World(law).economy, longest = 0

  // The tick in which each wagon was last seen to move or be ordered.
  var since = Map.of(economy.wagons, wagon => (wagon.id, economy.now))
  for _ in 0..seconds * ticks_per_second {
    before = copy economy.wagons
    _ = economy.tick(law)
    stayed = before.filter(was => economy.find_wagon(was.id)?.paces == was.paces)
    for gone in before.filter(was => was.paces == 0 and not stayed.has(was)) {
      for left in stayed.filter(it => it.paces == 0 and it.hop.lane() == gone.hop.lane()) {
        expect since[left.id] >= since[gone.id]
      }
    }

    for wagon in economy.wagons {
      if not stayed.any(it => it.id == wagon.id) { since[wagon.id] = economy.now }
      longest = max(longest, economy.now - since[wagon.id])
    }
  }

  longest
}

test "for ten minutes on a busy map, no wagon loses its turn or stands for over 30 seconds" {
  set_time_limit(120s)
  (lesson, rate) = each((Lesson.open_roads, 25), (Lesson.the_club, 10), (Lesson.patchwork, 5))
  var policy = lesson.policy()
  policy.set_every_rate(rate)
  expect 0 < longest_wait(policy.law, 600) <= 30 * ticks_per_second
}

test "no wagon loses its turn under any rate and tariffs" (
  lesson: Lesson,
  rate: Percent,
  tariffs: [Tariffs; most_countries],
) {
  set_time_limit(120s)
  var policy = lesson.policy()
  policy.set_every_rate(rate)
  expect longest_wait(Law { ..policy.law, tariffs }, 40) <= 30 * ticks_per_second
}
