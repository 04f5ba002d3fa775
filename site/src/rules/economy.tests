import ./customs { Crossing, Post, Verdict }
import ./samples
import ./units { Percent }
import ./workshop { Stock, Trade }

// Five towns stand in a row, from a forest to a market. Each wage is 1000, and each hop costs 100.
fn chain() -> Economy {
  var shops = [Workshop { trade: :market, wage: 0 }; town_count]
  for town, trade in Trade.all { shops[town] = Workshop { trade, wage: 1000 } }
  Economy(List.filled_by(4, from => Road { from, to: from + 1, paces: 50 }), shops, 1)
}

// There's a customs house on each of the first `count` roads.
fn tariff(rate: Percent, count: Size) -> Law {
  samples.law(crossings: List.filled_by(count, road => {
    Crossing { post: Post { road, pace: 25 }, before: 3, after: 4, rate }
  }))
}

fn run(edit economy: Economy, law: Law, seconds: Int) -> List<Event> {
  var events = List<Event>()
  for _ in 0..seconds * ticks_per_second { events.append(economy.tick(law)) }
  events
}

fn tables(events: [Event]) -> List<Item> {
  events.filter_map(event => if event is :table_sold(_, item) { item } else { none })
}

test "timber becomes a table, and pays duty again each time that it's worked and crosses" {
  var economy = chain()
  sold = tables(run(edit economy, tariff(10, 2), 60))
  expect sold.size >= 5
  expect sold.all(item => (item.good, item.value, item.duty) == (:table, 4400, 100 + 210))
}

test "each maker is credited with its wage and with the carriage to its buyer" {
  var economy = chain()
  sold = tables(run(edit economy, tariff(10, 2), 30))
  expect sold[0].record.map(work => (work.town, work.cents))
    == [(0, 1000), (0, 100), (1, 1000), (1, 100), (2, 1000), (2, 100), (3, 1000), (3, 100)]
}

test "carriage to a member's workshop doesn't count toward an exemption" {
  // Of the makers, only the joinery is in the club. It adds 1000 of a table's 4300, or 23.3%.
  (threshold, verdict) = each((23, Verdict.exempt), (24, Verdict.charged(430)))
  var economy = chain(), law = samples.law(threshold: threshold)
  law.owners = [0; town_count]
  (law.owners[3], law.owners[4]) = (1, 2)
  law.crossings = [Crossing { post: Post { road: 3, pace: 25 }, before: 1, after: 2, rate: 10 }]
  seen =
    run(edit economy, law, 30).filter_map(event => if event is :inspected(it) { it } else { none })
  expect seen[0].verdict == verdict
}

test "supply grows until every shopper gets a table" {
  var economy = chain()
  _ = run(edit economy, tariff(0, 0), 90)
  expect tables(run(edit economy, tariff(0, 0), 60)).size == 20
}

// ## Bans that come one after another

// Legs go from town 2 to town 3, by way of town 5 and then through either 6 or 7. The way through 6
// is the shorter. Those two are countries 6 and 7, and the other towns are in country 0.
fn fork() -> (Economy, Law) {
  var shops = [Workshop { trade: :sawmill, wage: 0 }; town_count], law = samples.law()
  shops[3].trade = :joinery
  ways: List<(TownId, TownId, Size)> = [(2, 5, 50), (5, 6, 50), (6, 3, 50), (5, 7, 90), (7, 3, 90)]
  law.owners = [0; town_count]
  (law.owners[6], law.owners[7]) = (6, 7)
  for road, (from, to, _) in ways {
    (before, after) = (law.owners[from], law.owners[to])
    if before == after { continue }
    law.crossings.push(Crossing { post: Post { road, pace: 25 }, before, after, rate: 0 })
  }

  var economy = Economy(ways.map(((from, to, paces)) => Road { from, to, paces }), shops, 1)
  economy.shops[2].shelf = [Stock { item: samples.item(:legs, [(2, 1000)]), made_at: 0 }]
  (economy, law)
}

fn countries_entered(events: [Event]) -> List<Int> {
  events.filter_map(event => {
    if event is :inspected(seen) { seen.crossing.entered(seen.is_forward) } else { none }
  })
}

test "a load that a new ban hems in passes that one, and not one that came before it set out" {
  var (economy, law) = fork()
  law.tariffs[6][Int(Good.legs)] = :banned
  expect run(edit economy, law, 1).any(event => event is :ordered(3, _))
  law.tariffs[7][Int(Good.legs)] = :banned
  expect countries_entered(run(edit economy, law, 20)) == [7, 0]
}

test "a ban that's lifted and brought back counts as a new one" {
  var (economy, law) = fork()
  law.tariffs[6][Int(Good.legs)] = :banned
  _ = run(edit economy, law, 1)

  // The wagon reaches the fork while the way through 6 is open, and takes it.
  law.tariffs[6][Int(Good.legs)] = :as_crossing
  expect countries_entered(run(edit economy, law, 3)) == []
  law.tariffs[6][Int(Good.legs)] = :banned
  expect countries_entered(run(edit economy, law, 20)) == [6, 0]
}
