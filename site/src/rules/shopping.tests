// These use economy.tests' chain of five towns.
import ./samples
import ./units { Cents }
import ./workshop { Stock }

test "a high duty prices some shoppers out, and prices recover when it's lifted" {
  var economy = chain()
  expect run(edit economy, tariff(100, 4), 120).count(event => event is :priced_out(4)) >= 8
  _ = run(edit economy, tariff(0, 0), 120)
  later = run(edit economy, tariff(0, 0), 30)
  expect tables(later).map(item => item.price()) == [4400; 10]
}

// How many of 300 shoppers are priced out, if a table is delivered for this much.
fn priced_out_at(delivered: Cents) -> Int {
  var economy = chain(), count = 0
  item = samples.item(:table, [(3, delivered - 100)])
  for _ in 0..300 {
    economy.shops[3].shelf = [Stock { item, made_at: 0 }]
    if economy.shop_around(4, tariff(0, 0)) == :priced_out(4) { count += 1 }
  }

  count
}

test "every shopper can pay $75, about half can pay $137.50, and none can pay more than $200" {
  expect priced_out_at(7500) == 0 and priced_out_at(7800) > 0
  expect 120 < priced_out_at(13_750) < 180
  expect priced_out_at(19_700) < 300 and priced_out_at(20_001) == 300
}

test "a workshop pays whatever its parts cost" {
  var economy = chain()
  economy.shops[2].shelf = [Stock { item: samples.item(:legs, [(2, 1_000_000)]), made_at: 0 }]
  expect economy.shop_around(3, tariff(0, 0)) is some(:ordered(3, _))
}

test "a town buys the first of the offers that it shows, even if two are tied" {
  var economy = chain()
  for (town, cents) in [(0, 802), (1, 901), (2, 1001), (4, 1001)] {
    economy.shops[town].shelf = [Stock { item: samples.item(:legs, [(town, cents)]), made_at: 0 }]
  }

  offers = economy.offers_to(3, tariff(0, 0))
  expect offers.map(offer => (offer.seller, offer.delivered()))
    == [(1, 1101), (2, 1101), (4, 1101), (0, 1102)]
  expect economy.shop_around(3, tariff(0, 0)) == :ordered(3, offers[0])
}
