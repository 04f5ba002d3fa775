import ./map/lessons { Lesson }
import ./rules/customs { Tariff }
import ./viewer

test "a picked customs house follows its rate, and goes with its border, as a country does" {
  var changed = Lesson.one_border.policy()
  crossing = copy changed.law.crossings[0]
  picks: List<Selection> = [:crossing(crossing), :country(0), :country(1), :town(3)]
  changed.set_rate(crossing.post, 80)
  expect picks.filter_map(pick => pick.under(changed))
    == [:crossing(Crossing { ..crossing, rate: 80 }), :country(0), :country(1), :town(3)]
  expect picks.filter_map(pick => pick.under(Policy())) == [:country(0), :town(3)]
}

test "a wagon's marked route runs from the road that it's on to its buyer" {
  economy = viewer.first_world().economy
  expect economy.wagons.any(wagon => wagon.hop.to != wagon.buyer)

  // The world may be paused, so the law may have closed every border since its last tick.
  law = Law { ..viewer.first_law(), tariffs: [[each(Tariff.as_crossing, :banned); 4]; 8] }
  for wagon in economy.wagons {
    hops = Selection.wagon(wagon).route(economy, law)
    expect hops.first() == wagon.hop and hops.last()?.to == wagon.buyer
    for k in 1..hops.size { expect hops[k].from == hops[k - 1].to }
  }
}
