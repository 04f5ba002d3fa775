// When each town goes shopping, and what it orders.
part of economy

const ticks_between_orders = ticks_per_second
const ticks_between_shoppers = 3 * ticks_per_second

// Each town's turn is this many ticks from that of the one before it. Since 7 shares no factor with
// the 20 ticks between orders, no two of the 19 towns ever shop in the same tick.
const turn_stagger = 7

expect Set.of(List.filled_by(town_count, town => town * turn_stagger % ticks_between_orders)).size
  == town_count

// Shoppers' budgets are spread evenly over this range, so dearer tables sell more slowly.
const least_budget = 7500
const greatest_budget = 20_000

// A market stops ordering when this many tables are on their way, so a jam can't grow for ever.
const longest_waiting_list = 12

pub fn Economy.has_in_stock(self, good: Good) -> Bool {
  @shops.any(shop => shop.shelf.any(stock => stock.item.good == good))
}

// Each supplier's best offer to a town, from the cheapest to the dearest.
pub fn Economy.offers_to(self, buyer: TownId, law: Law) -> List<Offer> {
  claim every k in 1..result.size { result[k - 1].delivered() <= result[k].delivered() }
  claim if @shops[buyer].trade.buys is some(wanted) {
    Inquiry { buyer, good: wanted, roads: @roads, law }.is_best(result.first(), @shops)
  }

  claim if @shops[buyer].trade.buys is some(wanted) {
    every offer in result { offer.avoids_bans(law, wanted) }
  }

  good = @shops[buyer].trade.buys else return []
  inquiry = Inquiry { buyer, good, roads: @roads, law }
  var offers = List<Offer>()
  for seller, shop in @shops {
    invariant every offer in offers { inquiry.is_honest(offer, @shops[offer.seller]) }
    invariant every done in 0..seller {
      every stock in @shops[done].shelf {
        inquiry.is_unbeaten(none, done, stock.item)
          or any offer in offers { inquiry.is_unbeaten(offer, done, stock.item) }
      }
    }

    if inquiry.quote(seller, shop) is some(offer) { offers.push(offer) }
  }

  offers.sorted_by(offer => offer.delivered())
}

// The towns take turns, so that none always has the first pick of new stock.
fn Economy.is_buying(self, town: TownId) -> Bool {
  shop = @shops[town]
  turn = @now + town * turn_stagger
  on_order = @wagons.count(wagon => wagon.buyer == town)
  if shop.trade == :market {
    turn % ticks_between_shoppers == 0 and on_order < longest_waiting_list
  } else {
    turn % ticks_between_orders == 0 and shop.wants_more(on_order)
  }
}

fn Economy.shop_around(edit self, buyer: TownId, law: Law) -> Event? {
  // If any stock can reach the town, the best is ordered, unless a shopper can't afford it.
  // Every shopper can afford $75, and none more than $200. This claim and `are_all_dear` spell
  // those out in place of the budgets' names, so that a change to either constant fails the proof.
  spec wanted = (old @shops)[buyer].trade.buys
  claim if wanted is some(good) {
    inquiry = Inquiry { buyer, good, roads: @roads, law }
    match result {
      none => inquiry.is_best(none, old @shops)
      some(:ordered(town, offer)) => town == buyer
        and inquiry.is_best(offer, old @shops)
        and (good != :table or offer.price + offer.route.cost <= 20_000)
      some(:priced_out(town)) =>
        town == buyer and good == :table and are_all_dear(inquiry, old @shops)
      else => false
    }
  }

  claim @wagons.size == old @wagons.size + (if result is some(:ordered(_, _)) { 1 } else { 0 })

  good = try @shops[buyer].trade.buys
  offer = try Inquiry { buyer, good, roads: @roads, law }.choose(@shops)
  if good == :table and offer.delivered() > @rng.between(least_budget, greatest_budget) {
    return :priced_out(buyer)
  }

  @buy(offer, buyer, good, law)
  :ordered(buyer, offer)
}

// Nothing that's in stock could be delivered for the least that a shopper has.
spec fn are_all_dear(inquiry: Inquiry, shops: [Workshop; town_count]) -> Bool {
  every offer: Offer {
    if inquiry.is_honest(offer, shops[offer.seller]) { offer.price + offer.route.cost > 7500 }
  }
}

// Every purchase is made here, so no caller can buy anything but the cheapest stock.
fn Economy.buy(edit self, offer: Offer, buyer: TownId, good: Good, law: Law) {
  proved require Inquiry { buyer, good, roads: @roads, law }.is_best(offer, @shops)
  proved require Inquiry { buyer, good, roads: @roads, law }.is_first_best(offer, @shops)
  proved require @shops[buyer].trade.buys == good

  // No order's quoted route enters a country that bans its good.
  proved require offer.avoids_bans(law, good)

  // The chosen item moves from its shelf to a new wagon, which sets out by the quoted route.
  spec shelf = (old @shops)[offer.seller].shelf
  claim @shops[offer.seller].shelf == shelf.without(offer.slot)
  claim @wagons
    == old @wagons + [
      Wagon {
        id: old @next_id,
        item: shelf[offer.slot].item,
        seller: offer.seller,
        buyer,
        hop: offer.route.hops[0],
        paces: 0,
        carriage: 0,
        closed_all_along: transport.closed_lanes(law, good),
        waited: 0,
      },
    ]

  item = @shops[offer.seller].sell(offer.slot, @now)
  (hop, closed_all_along) = (offer.route.hops[0], transport.closed_lanes(law, good))
  @wagons.push(Wagon { id: @next_id, item, seller: offer.seller, buyer, hop, closed_all_along })
  @next_id += 1
}
