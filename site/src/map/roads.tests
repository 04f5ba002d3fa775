import ../rules/routes
import ../rules/samples
import ../rules/transport
import ./island

test "each road runs from one of its towns to the other, and stays on land" {
  for index, road in all {
    expect (point(index, 0) - towns.named(road.from).at()).length() < 0.01
    expect (point(index, F32(road.paces)) - towns.named(road.to).at()).length() < 0.01
    for pace in 0..=road.paces { expect island.inland(point(index, F32(pace))) > 2 }
  }
}

test "every town has room on the land, and can be reached" {
  network = transport.network(all, samples.law(), samples.item(:timber, []))
  for id, town in Town.all {
    expect island.inland(town.at()) > 5
    expect routes.cheapest(network, 0, id) is not none
  }
}
