fn hop(from: TownId, to: TownId, carriage: Cents, duty: Cents = 0) -> Hop {
  Hop { road: 0, is_forward: true, from, to, carriage, duty }
}

test "a wagon goes round a customs house only when the detour costs less than the duty" {
  detour = [hop(0, 2, 100), hop(2, 1, 100)]
  expect cheapest([hop(0, 1, 100, duty: 99)] + detour, 0, 1)?.cost == 199
  expect cheapest([hop(0, 1, 100, duty: 101)] + detour, 0, 1) == Route { hops: detour, cost: 200 }
}

test "there's no route to a town that no road reaches" {
  expect cheapest([hop(0, 1, 5), hop(2, 1, 5)], 0, 2) is none
  expect cheapest([], 3, 3) == Route {}
}

test "free roads that run in a circle don't trap the search" {
  expect cheapest([hop(0, 1, 0), hop(1, 0, 0), hop(1, 2, 0)], 0, 2)?.hops.size == 2
}
