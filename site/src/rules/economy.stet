// The whole region's trade, one tick at a time.
import random
import ./customs { Law }
import ./goods { Good, Item }
import ./market { Inquiry, Offer }
import ./transport { Road }
import ./units { Cents, TownId, ticks_per_second, town_count }
import ./wagon { Inspection, Wagon }
import ./workshop { Workshop }

const ticks_between_orders = ticks_per_second
const ticks_between_shoppers = 3 * ticks_per_second

// Shoppers' budgets are spread evenly over this range, so dearer tables sell more slowly.
const least_budget = 7500
const greatest_budget = 20_000

// A market stops ordering when this many tables are on their way, so a jam can't grow for ever.
const longest_waiting_list = 12

// A wagon stays this many paces behind the one in front.
const following_distance = 18

pub type Event =
  | ordered(buyer: TownId, offer: Offer)
  | inspected(Inspection)
  | arrived(Wagon)
  | table_sold(town: TownId, item: Item)
  | priced_out(town: TownId)
  | cleared_out(Item)

pub type Economy {
  pub readonly roads: List<Road>,
  pub readonly shops: [Workshop; town_count],
  pub readonly wagons: List<Wagon> = [],
  pub readonly now: Int = 0,
  next_id: Int = 0,
  rng: random.Rng,
}
  // No town is credited with making or carrying another town's goods.
  claim every town: TownId {
    every stock in @shops[town].shelf { stock.item.was_last_worked_in(town) }
  }
  claim every wagon in @wagons { wagon.item.was_last_worked_in(wagon.seller) }

  // No wagon is on a road that has been closed to its load ever since it set out.
  claim every wagon in @wagons { not wagon.closed_all_along.has(wagon.hop.lane()) }

  // No two wagons share an id, so the papers that are shown are those of the one that was picked.
  claim every later, wagon in @wagons {
    wagon.id < @next_id and every earlier in 0..later { @wagons[earlier].id < wagon.id }
  }

pub fn Economy.new(
  take roads: List<Road>,
  take shops: [Workshop; town_count],
  seed: Int,
) -> Economy {
  require shops.all(shop => shop.shelf.is_empty())

  Economy { roads, shops, rng: random.new(seed) }
}

// Runs one tick, and returns what happened in it.
pub fn Economy.tick(edit self, law: Law) -> List<Event> {
  // Nothing is sold behind the back of `buy`, which has to prove that it's the cheapest.
  claim never uses Workshop.sell except [Economy.buy]

  // Nor does a wagon move behind the back of `move_wagons`, which has to prove that it's its turn.
  claim never uses Wagon.roll except [Economy.move_wagons]

  // Every purchase, duty and choice of road goes by the law that it was given.
  claim before Economy.buy(law: used) { used == law }
  claim before Wagon.roll(law: used) { used == law }
  claim before Wagon.reach_town(law: used) { used == law }

  @now += 1
  var events = List<Event>()
  @move_wagons(law, edit events)
  @unload_wagons(law, edit events)
  for town in 0..town_count {
    @shops[town].work(town, @now)
    if @shops[town].clear_out(@now) is some(item) { events.push(:cleared_out(item)) }
    if @is_buying(town) and @shop_around(town, law) is some(event) { events.push(event) }
  }

  events
}

pub fn Economy.find_wagon(self, id: Int) -> Wagon? { @wagons.first_where(wagon => wagon.id == id) }

pub fn Economy.has_in_stock(self, good: Good) -> Bool {
  @shops.any(shop => shop.shelf.any(stock => stock.item.good == good))
}

// Each supplier's best offer to a town, from the cheapest to the dearest.
pub fn Economy.offers_to(self, buyer: TownId, law: Law) -> List<Offer> {
  claim every k in 1..result.size { result[k - 1].delivered() <= result[k].delivered() }
  claim if @shops[buyer].trade.buys is some(wanted) {
    Inquiry { buyer, good: wanted, roads: @roads, law }.is_best(result.first(), @shops)
  }

  claim if @shops[buyer].trade.buys is some(wanted) {
    every offer in result { offer.avoids_bans(law, wanted) }
  }

  good = @shops[buyer].trade.buys else return []
  inquiry = Inquiry { buyer, good, roads: @roads, law }
  var offers = List<Offer>()
  for seller, shop in @shops {
    invariant every offer in offers { inquiry.is_honest(offer, @shops[offer.seller]) }
    invariant every done in 0..seller {
      every stock in @shops[done].shelf {
        inquiry.is_unbeaten(none, done, stock.item)
          or any offer in offers { inquiry.is_unbeaten(offer, done, stock.item) }
      }
    }

    if inquiry.quote(seller, shop) is some(offer) { offers.push(offer) }
  }

  offers.sorted_by(offer => offer.delivered())
}

// The towns take turns, so that none always has the first pick of new stock.
fn Economy.is_buying(self, town: TownId) -> Bool {
  shop = @shops[town]
  turn = @now + town * 7
  on_order = @wagons.count(wagon => wagon.buyer == town)
  if shop.trade == :market {
    turn % ticks_between_shoppers == 0 and on_order < longest_waiting_list
  } else {
    turn % ticks_between_orders == 0 and shop.wants_more(on_order)
  }
}

fn Economy.shop_around(edit self, buyer: TownId, law: Law) -> Event? {
  // If any stock can reach the town, the best is ordered, unless a shopper can't afford it.
  // Every shopper can afford $75, and none more than $200.
  spec wanted = (old @shops)[buyer].trade.buys
  claim if wanted is some(good) {
    inquiry = Inquiry { buyer, good, roads: @roads, law }
    match result {
      none => inquiry.is_best(none, old @shops)
      some(:ordered(town, offer)) => town == buyer
        and inquiry.is_best(offer, old @shops)
        and (good != :table or offer.price + offer.route.cost <= 20_000)
      some(:priced_out(town)) =>
        town == buyer and good == :table and are_all_dear(inquiry, old @shops)
      else => false
    }
  }

  claim @wagons.size == old @wagons.size + (if result is some(:ordered(_, _)) { 1 } else { 0 })

  good = try @shops[buyer].trade.buys
  offer = try Inquiry { buyer, good, roads: @roads, law }.choose(@shops)
  if good == :table and offer.delivered() > @rng.between(least_budget, greatest_budget) {
    return :priced_out(buyer)
  }

  @buy(offer, buyer, good, law)
  :ordered(buyer, offer)
}

// Nothing that's in stock could be delivered for the least that a shopper has.
spec fn are_all_dear(inquiry: Inquiry, shops: [Workshop; town_count]) -> Bool {
  every offer: Offer {
    if inquiry.is_honest(offer, shops[offer.seller]) { offer.price + offer.route.cost > 7500 }
  }
}

// Every purchase is made here, so no caller can buy anything but the cheapest stock.
fn Economy.buy(edit self, offer: Offer, buyer: TownId, good: Good, law: Law) {
  proved require Inquiry { buyer, good, roads: @roads, law }.is_best(offer, @shops)
  proved require Inquiry { buyer, good, roads: @roads, law }.is_first_best(offer, @shops)
  proved require @shops[buyer].trade.buys == good

  // No order's quoted route enters a country that bans its good.
  proved require offer.avoids_bans(law, good)

  // The chosen item moves from its shelf to a new wagon, which sets out by the quoted route.
  spec shelf = (old @shops)[offer.seller].shelf
  claim @shops[offer.seller].shelf == shelf.without(offer.slot)
  claim @wagons
    == old @wagons + [
      Wagon {
        id: old @next_id,
        item: shelf[offer.slot].item,
        seller: offer.seller,
        buyer,
        hop: offer.route.hops[0],
        paces: 0,
        carriage: 0,
        closed_all_along: transport.closed_lanes(law, good),
        waited: 0,
      },
    ]

  item = @shops[offer.seller].sell(offer.slot, @now)
  (hop, closed_all_along) = (offer.route.hops[0], transport.closed_lanes(law, good))
  @wagons.push(Wagon { id: @next_id, item, seller: offer.seller, buyer, hop, closed_all_along })
  @next_id += 1
}

fn Economy.move_wagons(edit self, law: Law, edit events: List<Event>) {
  claim before Wagon.roll(wagon, road, _) { road == (old @roads)[wagon.hop.road] }

  // Each wagon goes one pace, or else has waited one more tick.
  spec before = old @wagons
  claim @wagons.size == before.size and every k, was in before {
    (@wagons[k].paces, @wagons[k].waited) == (was.paces + 1, 0)
      or (@wagons[k].paces, @wagons[k].waited) == (was.paces, was.waited + 1)
  }

  // No wagon is left waiting for a road while a later one takes it.
  claim every k, early in before {
    every j, late in before {
      is_later = early.hop.lane() == late.hop.lane()
        and early.paces == 0
        and late.paces == 0
        and late.waited < early.waited
      if is_later and @wagons[k].paces == 0 { @wagons[j].paces == 0 }
    }
  }

  // Nor does any wait without cause: another is on its road, beside it or a little way ahead.
  claim every k, was in before {
    @wagons[k].paces > was.paces or any j, other in before {
      j != k and other.hop.lane() == was.hop.lane() and 0 <= other.paces - was.paces < 18
    }
  }

  for index in 0..@wagons.size {
    if @wagons.any(other => holds_up(other, @wagons[index])) {
      @wagons[index].waited += 1
      continue
    }

    edit wagon = @wagons[index]
    wagon.waited = 0
    if wagon.roll(@roads[wagon.hop.road], law) is some(seen) { events.push(:inspected(seen)) }
  }
}

// The other is just ahead on the same road, or has waited longer at the same place.
fn holds_up(other: Wagon, wagon: Wagon) -> Bool {
  other.hop.road == wagon.hop.road
    and other.hop.is_forward == wagon.hop.is_forward
    and (0 < other.paces - wagon.paces < following_distance
      or (other.paces == wagon.paces and other.waited > wagon.waited))
}

fn Economy.unload_wagons(edit self, law: Law, edit events: List<Event>) {
  for index in reverse 0..@wagons.size {
    wagon = @wagons[index]
    if wagon.paces < @roads[wagon.hop.road].paces { continue }
    if wagon.hop.to == wagon.buyer { events.push(:arrived(wagon)) }
    if not @wagons[index].reach_town(@roads, law) { continue }
    Wagon { item, buyer, .. } = @wagons.remove(index)
    if item.good == :table {
      events.push(:table_sold(buyer, item))
    } else {
      @shops[buyer].yard.push(item)
    }
  }
}
