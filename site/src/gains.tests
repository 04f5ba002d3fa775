import ./map/lessons { Lesson }
import ./map/policy { Policy }
import ./map/scribbles
import ./map/towns
import ./rules/goods

fn at_no_duty(lesson: Lesson) -> Policy {
  var policy = lesson.policy()
  policy.set_every_rate(0)
  policy
}

fn unchanged(amount: Int) -> Comparison { Comparison { amount, change: 0 } }

test "with no duty, the island's figures are the same under any borders, and nothing has changed" {
  set_time_limit(120s)
  policy = each(Lesson.open_roads.policy(), at_no_duty(:patchwork))
  gains = Gains(policy.law)
  expect gains.of_island() == Outcome {
    tables: unchanged(80),
    price: unchanged(6964),
    added: unchanged(5548),
    duty: unchanged(0),
  }

  expect gains.settled == gains.free
  expect gains.price_change() == PriceChange { total: 0, duty: 0, making: 0 }
}

test "a country with no market has no price" {
  set_time_limit(120s)
  policy = at_no_duty(:patchwork)
  gains = Gains(policy.law)
  expect policy.atlas.countries().filter(it => gains.of_country(it).price is none) == [3, 4, 5]
}

test "one border at 25% moves work to Verdany, and makes everyone's tables dearer" {
  set_time_limit(120s)
  gains = Gains(Lesson.one_border.policy().law)
  (verdany, rubria) = (gains.of_country(0), gains.of_country(1))
  expect verdany.price == Comparison { amount: 8589, change: 8589 - 7018 }
  expect verdany.added == Comparison { amount: 4214, change: 4214 - 2430 }
  expect rubria.price?.amount == 7085
    and nearest(gains.free.accounts[1].spent, gains.free.accounts[1].tables) == 6800
  expect rubria.added == Comparison { amount: 1613, change: 1613 - 3118 }
  expect gains.price_change() == PriceChange { total: 1231, duty: 693, making: 538 }
}

test "a tariff that keeps tables out protects Verdany's makers, and collects nothing" {
  set_time_limit(120s)
  var policy = at_no_duty(:one_border)
  policy.set_tariff(0, :table, :rate(60))
  gains = Gains(policy.law)
  (verdany, rubria) = (gains.of_country(0), gains.of_country(1))
  expect (nearest(verdany.added.amount, 100), nearest(rubria.added.amount, 100)) == (42, 19)
  expect verdany.price.map(price => nearest(price.amount, 100)) == 81
  expect gains.settled.accounts[0].duty == 0
}

test "a country's tariff is collected by that country alone" {
  set_time_limit(120s)
  var policy = at_no_duty(:the_club)
  country = each(0, 1, 2)
  for good in [goods.Good.timber, :boards, :legs] { policy.set_tariff(country, good, :rate(1)) }
  policy.set_threshold(100)
  policy.set_tariff(country, :table, :rate(1))
  settled = settle(policy.law)
  expect settled.accounts[country].duty == settled.island().duty > 0
}

test "a price has no change unless tables were bought both ways" {
  (some_sold, none_sold) = (Account { tables: 3, spent: 21_000 }, Account {})
  expect compare(some_sold, none_sold).price == Comparison { amount: 7000, change: none }
  expect compare(none_sold, some_sold).price is none
  expect compare(none_sold, some_sold).tables == Comparison { amount: 0, change: -1 }
}

test "an island where no shopper can afford a table has no price to explain" {
  set_time_limit(120s)
  var policy = Policy()
  policy.set_every_rate(100)
  for town in towns.Town.all.filter(town => town.trade == :market) {
    policy.draw_border(scribbles.ring(town.at(), 6, 1))
  }

  for town in [towns.Town.dovetail, :tenon, :mortise] {
    policy.draw_border(scribbles.ring(town.at(), 6, 1))
  }

  gains = Gains(policy.law)
  expect gains.of_island().tables == Comparison { amount: 0, change: -80 }
  expect gains.price_change() is none
}

test "a ban on tables leaves Verdany to make its own, and to collect only on a few parts" {
  set_time_limit(120s)
  var policy = Lesson.one_border.policy()
  policy.set_tariff(0, :table, :banned)
  gains = Gains(policy.law)
  verdany = gains.of_country(0)
  expect (verdany.tables.amount, verdany.price?.amount) == (56, 8555)
  expect (verdany.added.amount, gains.settled.accounts[0].duty) == (5327, 987)
}

test "a closed border makes tables dearer than free trade, and none of that is duty" {
  set_time_limit(120s)
  var policy = Lesson.one_border.policy()
  for good in goods.Good.all {
    for country in [0, 1] { policy.set_tariff(country, good, :banned) }
  }

  gains = Gains(policy.law)
  expect [0, 1].map(country => gains.of_country(country).price?.amount) == [8172, 7766]
  expect gains.price_change() == PriceChange { total: 1111, duty: 0, making: 1111 }
}
