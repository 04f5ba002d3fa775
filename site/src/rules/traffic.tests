// This uses economy.tests' chain of five towns. ../queues.tests watches the real island's queues.

test "wagons never run into each other" {
  var economy = chain()
  for _ in 0..1200 {
    _ = economy.tick(tariff(0, 0))
    places = economy.wagons.filter(w => w.paces > 0).map(w => w.hop.road * 1000 + w.paces).sorted()
    for i in 1..places.size { expect places[i] - places[i - 1] >= 17 }
  }
}
