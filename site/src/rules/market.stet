// Whom a workshop buys from.
import ./customs { Law, owed }
import ./goods { Good, Item }
import ./routes { Hop, Lane, Route, cost_of, leads }
import ./units { Cents, Country, TownId, town_count }
import ./workshop { Workshop }

const cents_per_pace = 2

pub data Road { from: TownId, to: TownId, paces: Size } where paces > 0

// Each customs house is on one of the roads, and no two share a post.
pub spec fn fits(law: Law, roads: [Road]) -> Bool {
  law.has_distinct_posts() and every crossing in law.crossings {
    roads.get(crossing.post.road) is some(road) and crossing.post.pace < road.paces
  }
}

// The item at `slot` on the seller's shelf, and the cheapest route for it to the buyer.
pub data Offer { seller: TownId, slot: Size, price: Cents, route: Route }

pub fn Offer.delivered(self) -> Cents { @price + @route.cost }

// What it would cost to take this item along each road, in each direction.
pub fn network(roads: [Road], law: Law, item: Item) -> List<Hop> {
  claim every hop in result { is_true_hop(hop, roads, law, item) }
  claim every road in 0..roads.size {
    result.any(hop => hop.road == road and hop.is_forward)
      and result.any(hop => hop.road == road and not hop.is_forward)
  }

  var hops = List<Hop>()
  for road, ends in roads {
    carriage = ends.paces * cents_per_pace
    for is_forward in [true, false] {
      (from, to) = if is_forward { (ends.from, ends.to) } else { (ends.to, ends.from) }
      duty = duty_along(law, item, road, is_forward)
      hops.push(Hop { road, is_forward, from, to, carriage, duty })
    }
  }

  hops
}

// The hop joins its road's two towns, and costs the road's carriage and all of its duties.
pub spec fn is_true_hop(hop: Hop, roads: [Road], law: Law, item: Item) -> Bool {
  road = roads.get(hop.road) else return false
  ends = if hop.is_forward { (hop.from, hop.to) } else { (hop.to, hop.from) }
  ends == (road.from, road.to)
    and hop.carriage == road.paces * cents_per_pace
    and hop.duty == all_duties(law, item, hop.road, hop.is_forward)
}

pub spec fn all_duties(law: Law, item: Item, road: Size, is_forward: Bool) -> Int {
  law.crossings.sum(crossing => {
    if crossing.post.road == road { owed(law, item, crossing, is_forward) } else { 0 }
  })
}

fn duty_along(law: Law, item: Item, road: Size, is_forward: Bool) -> Cents {
  claim result == all_duties(law, item, road, is_forward)

  var total: Cents = 0
  for crossing in law.crossings {
    if crossing.post.road != road { continue }
    total += law.assess(item, crossing.entered(is_forward), crossing.rate).cents()
  }

  total
}

// The network, less each hop that would take the item into a country that bans it.
pub fn open_network(roads: [Road], law: Law, item: Item) -> List<Hop> {
  spec whole = network(roads, law, item)
  claim every hop: Hop {
    result.has(hop) == (whole.has(hop) and not meets_ban(hop, law, item.good))
  }

  // Even the order is the same, which is what settles a tie between two routes.
  claim if every country: Country { not law.bans(country, item.good) } { result == whole }

  var hops = network(roads, law, item)
  if law.tariffs.all(tariffs => tariffs[Int(item.good)] is not :banned) { return hops }
  for crossing in law.crossings {
    for is_forward in [true, false] {
      if not law.bans(crossing.entered(is_forward), item.good) { continue }
      hops.retain(hop => hop.road != crossing.post.road or hop.is_forward != is_forward)
    }
  }

  hops
}

// The lanes that would take this good into a country that bans it.
pub fn closed_lanes(law: Law, good: Good) -> List<Lane> {
  claim every hop: Hop { result.has(hop.lane()) == meets_ban(hop, law, good) }

  var lanes = List<Lane>()
  for crossing in law.crossings {
    road = crossing.post.road
    if law.bans(crossing.after, good) { lanes.push(Lane { road, is_forward: true }) }
    if law.bans(crossing.before, good) { lanes.push(Lane { road, is_forward: false }) }
  }

  lanes
}

// Somewhere along its road, the hop enters a country that bans this good.
pub spec fn meets_ban(hop: Hop, law: Law, good: Good) -> Bool {
  any crossing in law.crossings {
    entering = if hop.is_forward { crossing.after } else { crossing.before }
    crossing.post.road == hop.road and law.tariffs[entering][Int(good)] == :banned
  }
}

pub spec fn Offer.avoids_bans(self, law: Law, good: Good) -> Bool {
  every hop in @route.hops { not meets_ban(hop, law, good) }
}

// A buyer's search for one item, over these roads and under this law.
pub data Inquiry { buyer: TownId, good: Good, roads: [Road], law: read Law }

// The offer with the lowest delivered cost. A tie goes to the town that's listed first.
pub fn Inquiry.choose(self, shops: [Workshop; town_count]) -> Offer? {
  claim @is_best(result, shops)
  claim if result is some(offer) {
    @is_first_best(offer, shops) and offer.avoids_bans(@law, @good)
  }

  var best: Offer? = none
  for seller, shop in shops {
    if @quote(seller, shop) is some(offer) { best = cheaper(best, offer) }
  }

  best
}

// One seller's best offer. Of two equal items, it offers the older.
pub fn Inquiry.quote(self, seller: TownId, shop: Workshop) -> Offer? {
  claim if result is some(offer) { offer.seller == seller and @is_honest(offer, shop) }
  claim if result is some(offer) { offer.avoids_bans(@law, @good) }
  claim every stock in shop.shelf { @is_unbeaten(result, seller, stock.item) }

  var best: Offer? = none
  for slot, stock in shop.shelf {
    if stock.item.good != @good { continue }
    route = routes.cheapest(open_network(@roads, @law, stock.item), seller, @buyer) else continue
    best = cheaper(best, Offer { seller, slot, price: stock.item.price(), route })
  }

  best
}

fn cheaper(take best: Offer?, take rival: Offer) -> Offer {
  if best is some(offer) and offer.delivered() <= rival.delivered() { offer } else { rival }
}

// The choice is a real offer, and no item on any shelf could be delivered for less.
pub spec fn Inquiry.is_best(self, choice: Offer?, shops: [Workshop; town_count]) -> Bool {
  if choice is some(offer) and not @is_honest(offer, shops[offer.seller]) { return false }
  every seller: TownId {
    every stock in shops[seller].shelf { @is_unbeaten(choice, seller, stock.item) }
  }
}

// The item is in stock, and the offer has its true price and the true cost of a route for it.
pub spec fn Inquiry.is_honest(self, offer: Offer, shop: Workshop) -> Bool {
  stock = shop.shelf.get(offer.slot) else return false
  stock.item.good == @good
    and offer.price == stock.item.value + stock.item.duty
    and offer.route.cost == cost_of(offer.route.hops)
    and leads(open_network(@roads, @law, stock.item), offer.route.hops, offer.seller, @buyer)
}

// If the item is of the right kind and any way leads from it to the buyer, then something was
// chosen, and it costs no more than the item would by that way.
pub spec fn Inquiry.is_unbeaten(self, choice: Offer?, seller: TownId, item: Item) -> Bool {
  every way: List<Hop> {
    if item.good == @good and leads(open_network(@roads, @law, item), way, seller, @buyer) {
      choice is some(offer)
        and offer.price + offer.route.cost <= item.value + item.duty + cost_of(way)
    }
  }
}

// No town that's listed before the seller could match its offer.
pub spec fn Inquiry.is_first_best(self, offer: Offer, shops: [Workshop; town_count]) -> Bool {
  every earlier in 0..offer.seller {
    every stock in shops[earlier].shelf { @is_dearer(offer, earlier, stock.item) }
  }
}

// If the item is of the right kind, it costs more than the offer by every way.
spec fn Inquiry.is_dearer(self, offer: Offer, seller: TownId, item: Item) -> Bool {
  every way: List<Hop> {
    if item.good == @good and leads(open_network(@roads, @law, item), way, seller, @buyer) {
      offer.price + offer.route.cost < item.value + item.duty + cost_of(way)
    }
  }
}
