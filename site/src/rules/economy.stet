// The whole region's trade, one tick at a time.
import random
import ./customs { Law }
import ./goods { Good, Item }
import ./market { Inquiry, Offer }
import ./transport { Road }
import ./units { TownId, ticks_per_second, town_count }
import ./wagon { Inspection, Wagon }
import ./workshop { Workshop }

part shopping, traffic

pub type Event =
  | ordered(buyer: TownId, offer: Offer)
  | inspected(Inspection)
  | arrived(Wagon)
  | table_sold(town: TownId, item: Item)
  | priced_out(town: TownId)
  | cleared_out(Item)

pub type Economy {
  pub readonly roads: List<Road>,
  pub readonly shops: [Workshop; town_count],
  pub readonly wagons: List<Wagon> = [],
  pub readonly now: Int = 0,
  next_id: Int = 0,
  rng: random.Rng,
}
  // No town is credited with making or carrying another town's goods.
  claim every town: TownId {
    every stock in @shops[town].shelf { stock.item.was_last_worked_in(town) }
  }
  claim every wagon in @wagons { wagon.item.was_last_worked_in(wagon.seller) }

  // No wagon is on a road that has been closed to its load ever since it set out.
  claim every wagon in @wagons { not wagon.closed_all_along.has(wagon.hop.lane()) }

  // No two wagons share an id, so the papers that are shown are those of the one that was picked.
  claim every later, wagon in @wagons {
    wagon.id < @next_id and every earlier in 0..later { @wagons[earlier].id < wagon.id }
  }

pub fn Economy.new(
  take roads: List<Road>,
  take shops: [Workshop; town_count],
  seed: Int,
) -> Economy {
  require shops.all(shop => shop.shelf.is_empty())

  Economy { roads, shops, rng: random.new(seed) }
}

// Runs one tick, and returns what happened in it.
pub fn Economy.tick(edit self, law: Law) -> List<Event> {
  // Nothing is sold behind the back of `buy`, which has to prove that it's the cheapest.
  claim never uses Workshop.sell except [Economy.buy]

  // Nor does a wagon move behind the back of `move_wagons`, which has to prove that it's its turn.
  claim never uses Wagon.roll except [Economy.move_wagons]

  // Every purchase, duty and choice of road goes by the law that it was given.
  claim before Economy.buy(law: used) { used == law }
  claim before Wagon.roll(law: used) { used == law }
  claim before Wagon.reach_town(law: used) { used == law }

  @now += 1
  var events = List<Event>()
  @move_wagons(law, edit events)
  @unload_wagons(law, edit events)
  for town in 0..town_count {
    @shops[town].work(town, @now)
    if @shops[town].clear_out(@now) is some(item) { events.push(:cleared_out(item)) }
    if @is_buying(town) and @shop_around(town, law) is some(event) { events.push(event) }
  }

  events
}

pub fn Economy.find_wagon(self, id: Int) -> Wagon? { @wagons.first_where(wagon => wagon.id == id) }
