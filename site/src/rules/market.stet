// Whom a workshop buys from.
import ./customs { Law }
import ./goods { Good, Item }
import ./routes { Hop, Route, cost_of, leads }
import ./transport { Road, meets_ban, open_network }
import ./units { Cents, TownId, town_count }
import ./workshop { Workshop }

// The item at `slot` on the seller's shelf, and the cheapest route for it to the buyer.
pub data Offer { seller: TownId, slot: Size, price: Cents, route: Route }

pub fn Offer.delivered(self) -> Cents { @price + @route.cost }

pub spec fn Offer.avoids_bans(self, law: Law, good: Good) -> Bool {
  every hop in @route.hops { not meets_ban(hop, law, good) }
}

// A buyer's search for one item, over these roads and under this law.
pub data Inquiry { buyer: TownId, good: Good, roads: [Road], law: read Law }

// The offer with the lowest delivered cost. A tie goes to the town that's listed first.
pub fn Inquiry.choose(self, shops: [Workshop; town_count]) -> Offer? {
  claim @is_best(result, shops)
  claim if result is some(offer) {
    @is_first_best(offer, shops) and offer.avoids_bans(@law, @good)
  }

  var best: Offer? = none
  for seller, shop in shops {
    if @quote(seller, shop) is some(offer) { best = cheaper(best, offer) }
  }

  best
}

// One seller's best offer. Of two equal items, it offers the older.
pub fn Inquiry.quote(self, seller: TownId, shop: Workshop) -> Offer? {
  claim if result is some(offer) { offer.seller == seller and @is_honest(offer, shop) }
  claim if result is some(offer) { offer.avoids_bans(@law, @good) }
  claim every stock in shop.shelf { @is_unbeaten(result, seller, stock.item) }

  var best: Offer? = none
  for slot, stock in shop.shelf {
    if stock.item.good != @good { continue }
    route = routes.cheapest(open_network(@roads, @law, stock.item), seller, @buyer) else continue
    best = cheaper(best, Offer { seller, slot, price: stock.item.price(), route })
  }

  best
}

fn cheaper(take best: Offer?, take rival: Offer) -> Offer {
  if best is some(offer) and offer.delivered() <= rival.delivered() { offer } else { rival }
}

// The choice is a real offer, and no item on any shelf could be delivered for less.
pub spec fn Inquiry.is_best(self, choice: Offer?, shops: [Workshop; town_count]) -> Bool {
  if choice is some(offer) and not @is_honest(offer, shops[offer.seller]) { return false }
  every seller: TownId {
    every stock in shops[seller].shelf { @is_unbeaten(choice, seller, stock.item) }
  }
}

// The item is in stock, and the offer has its true price and the true cost of a route for it.
pub spec fn Inquiry.is_honest(self, offer: Offer, shop: Workshop) -> Bool {
  stock = shop.shelf.get(offer.slot) else return false
  stock.item.good == @good
    and offer.price == stock.item.value + stock.item.duty
    and offer.route.cost == cost_of(offer.route.hops)
    and leads(open_network(@roads, @law, stock.item), offer.route.hops, offer.seller, @buyer)
}

// If the item is of the right kind and any way leads from it to the buyer, then something was
// chosen, and it costs no more than the item would by that way.
pub spec fn Inquiry.is_unbeaten(self, choice: Offer?, seller: TownId, item: Item) -> Bool {
  every way: List<Hop> {
    if item.good == @good and leads(open_network(@roads, @law, item), way, seller, @buyer) {
      choice is some(offer)
        and offer.price + offer.route.cost <= item.value + item.duty + cost_of(way)
    }
  }
}

// No town that's listed before the seller could match its offer.
pub spec fn Inquiry.is_first_best(self, offer: Offer, shops: [Workshop; town_count]) -> Bool {
  every earlier in 0..offer.seller {
    every stock in shops[earlier].shelf { @is_dearer(offer, earlier, stock.item) }
  }
}

// If the item is of the right kind, it costs more than the offer by every way.
spec fn Inquiry.is_dearer(self, offer: Offer, seller: TownId, item: Item) -> Bool {
  every way: List<Hop> {
    if item.good == @good and leads(open_network(@roads, @law, item), way, seller, @buyer) {
      offer.price + offer.route.cost < item.value + item.duty + cost_of(way)
    }
  }
}
