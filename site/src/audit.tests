// Follows every wagon on the real island, under borders that are drawn at random, and checks its
// papers against the towns' wages and the price that it was quoted.
import ./map/lessons { Lesson }
import ./map/policy { Policy }
import ./map/roads
import ./map/scribbles
import ./map/towns
import ./rules/customs { Crossing, Law, Post, Tariffs }
import ./rules/economy { Economy, Event }
import ./rules/goods { Good, Item, Work }
import ./rules/units { Cents, Percent, TownId, most_countries, ticks_per_second }
import ./rules/wagon { Wagon }

// `paces` is how far the wagon has been seen to go, and `owed` is its duty to each country.
data Trip {
  sent: Wagon,
  quote: Cents,
  paces: Int = 0,
  owed: [Cents; most_countries] = [0; most_countries],
}

// Returns how many tables were sold.
fn audit(law: Law, seconds: Int) -> Int {
  var economy = Economy(roads.all, towns.workshops(), 3), trips = Map<Int, Trip>(), tables = 0
  for _ in 0..seconds * ticks_per_second {
    before = copy economy.wagons
    events = economy.tick(law)
    var passed = List<Post>()
    for was in before {
      now = economy.find_wagon(was.id)
      if now?.paces == was.paces { continue }
      edit trip = trips[was.id]
      trip.paces += 1
      for crossing in law.crossings.filter(crossing => crossing.post == next_post(was)) {
        trip.owed[if was.hop.is_forward { crossing.after } else { crossing.before }] += duty_at(
          crossing, was, law,
        )
        passed.push(crossing.post)
      }

      if now is none { check_arrival(trip, economy, events) }
    }

    expect events.filter_map(event => if event is :inspected(seen) {
      seen.crossing.post
    } else {
      none
    }) == passed

    for event in events {
      if event is :table_sold(_, item) {
        check_makers(item)
        tables += 1
      }

      :ordered(buyer, offer) = event else continue
      sent = economy.wagons.last_where(wagon => wagon.buyer == buyer) else panic("none was sent")
      expect not trips.has(sent.id) and sent.seller == offer.seller
      trips[sent.id] = Trip { sent, quote: offer.delivered() }
    }

    expect economy.wagons.all(wagon => trips.has(wagon.id))
    for shop in economy.shops {
      expect shop.shelf.all(stock => economy.now - stock.made_at < 30 * ticks_per_second)
    }
  }

  tables
}

fn next_post(wagon: Wagon) -> Post {
  (road, gone) = (wagon.hop.road, wagon.paces)
  Post { road, pace: if wagon.hop.is_forward { gone } else { roads.all[road].paces - gone - 1 } }
}

// The rules of customs, worked out afresh from the stripes that the viewer sees.
fn duty_at(crossing: Crossing, wagon: Wagon, law: Law) -> Cents {
  var by_members = 0
  for country, share in wagon.item.shares(law.owners) {
    if law.club.members[country] { by_members += share }
  }

  entering = if wagon.hop.is_forward { crossing.after } else { crossing.before }
  rate = match law.tariffs[entering][Int(wagon.item.good)] {
    :as_crossing => crossing.rate
    :rate(own) => own
    :banned => panic("while the law stands still, no load comes to a country that bans it")
  }

  is_exempt = wagon.item.good == :table
    and law.club.members[entering]
    and by_members * 100 >= wagon.item.value * law.club.threshold
  if is_exempt { 0 } else { wagon.item.value * rate / 100 }
}

fn check_arrival(trip: Trip, economy: Economy, events: [Event]) {
  sent = trip.sent
  var expected = copy sent.item
  for country, cents in trip.owed { expected.pay_duty(country, cents) }
  expected.add_work(Work { town: sent.seller, job: :carriage, cents: trip.paces * 2 })
  expect expected.price() == trip.quote
  if expected.good == :table {
    expect events.has(:table_sold(sent.buyer, expected))
  } else {
    expect economy.shops[sent.buyer].yard.has(expected)
  }
}

// A table has four makers, each of whom added its wage and then carried its work to the next.
fn check_makers(item: Item) {
  expect item.record.size == 8
  for stage, good in Good.all {
    (making, carrying) = (item.record[stage * 2], item.record[stage * 2 + 1])
    town = towns.named(making.town)
    expect (making.job, making.cents, town.trade.makes) == (:making(good), town.wage, some(good))
    expect (carrying.job, carrying.town) == (:carriage, making.town)
  }
}

test "on each ready-made map, every load arrives with the right papers, at its quoted price" {
  set_time_limit(120s)
  expect audit(each(Lesson.all).policy().law, 60) >= 10
}

test "so it does under any borders, rates, tariffs, bans and club" (
  lines: [[(u8, u8); 4]; 3],
  rates: [Percent; 5],
  members: [TownId; 2],
  threshold: Percent,
  tariffs: [Tariffs; most_countries],
) {
  set_time_limit(120s)
  var chosen = scribbles.policy_from(lines)
  for k, crossing in copy chosen.law.crossings { chosen.set_rate(crossing.post, rates[k % 5]) }
  for town in members { chosen.set_member(chosen.law.owners[town], true) }
  chosen.set_threshold(threshold)
  _ = audit(Law { ..chosen.law, tariffs }, 60)
}

test "so it does on the patchwork, whichever good one country bans" {
  set_time_limit(120s)
  var chosen = Lesson.patchwork.policy()
  chosen.set_every_rate(5)
  chosen.set_tariff(each(chosen.atlas.countries()), each(Good.all), :banned)
  _ = audit(chosen.law, 60)
}

// ## While the policy keeps changing

type Move = flip_ban(TownId, Good) | ban_widely(u8, Good) | unite(TownId, TownId) | undo

fn make(move: Move, edit policies: List<Policy>) {
  var policy = policies[policies.size - 1]
  owners = copy policy.law.owners
  match move {
    :flip_ban(town, good) => {
      is_banned = policy.law.bans(owners[town], good)
      policy.set_tariff(owners[town], good, if is_banned { :as_crossing } else { :banned })
    }

    // Generated numbers lean toward small ones, so this scatters the bits that choose countries.
    :ban_widely(chosen, good) => for country in policy.atlas.countries() {
      if ((Int(chosen) * 37) >> country) % 2 == 1 { policy.set_tariff(country, good, :banned) }
    }
    :unite(a, b) => policy.remove_border(owners[a], owners[b])
    :undo => {
      if policies.size > 1 { _ = policies.pop() }
      return
    }
  }

  policies.push(policy)
}

// Each customs house, direction and good that has a ban.
fn bans_of(law: Law) -> List<(Post, Bool, Good)> {
  law.crossings.flat_map(crossing => {
    Good.all.flat_map(good => {
      [true, false]
        .filter(is_forward => law.bans(crossing.entered(is_forward), good))
        .map(is_forward => (crossing.post, is_forward, good))
    })
  })
}

test "however bans come and go, a load passes only those that came after it set out" (
  moves: [Move; 16],
) {
  set_time_limit(120s)
  var economy = Economy(roads.all, towns.workshops(), 3)
  var policies: List<Policy> = [Lesson.patchwork.policy()]
  for _ in 0..30 * ticks_per_second { _ = economy.tick(policies[0].law) }

  // For each wagon, the bans that have stood ever since it was ordered.
  var older = Map.of(economy.wagons, wagon => (wagon.id, List<(Post, Bool, Good)>()))
  for move in moves {
    make(move, edit policies)
    law = policies[policies.size - 1].law
    bans = bans_of(law)
    for _, edit standing in older { standing.retain(ban => bans.has(ban)) }
    for _ in 0..3 * ticks_per_second {
      _ = economy.tick(law)
      for wagon in economy.wagons {
        standing = older.get_or_insert(wagon.id, bans)
        expect not standing.has((next_post(wagon), wagon.hop.is_forward, wagon.item.good))
      }
    }
  }
}
