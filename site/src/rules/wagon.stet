// A wagon, which takes one item to its buyer and pays the duty on the way.
import ./customs { Crossing, Law, Post, Verdict, owed }
import ./goods { Item, Work }
import ./routes { Hop, Lane, cost_of, leads }
import ./transport { Road, meets_ban }
import ./units { Cents, Country, TownId }

// `paces` is how far it has gone on this hop, and `carriage` is what its finished hops have cost.
// `closed_all_along` has the lanes that were closed to its load when it set out, and at each town
// since. `waited` is the number of ticks since it last moved or was ordered.
pub data Wagon {
  id: Int,
  item: Item,
  seller: TownId,
  buyer: TownId,
  hop: Hop,
  paces: Size = 0,
  carriage: Cents = 0,
  closed_all_along: List<Lane> = [],
  waited: Size = 0,
}

pub data Inspection { crossing: Crossing, is_forward: Bool, verdict: Verdict }

// How many paces a wagon has gone along the road when it comes to this post.
spec fn paces_to(post: Post, road: Road, is_forward: Bool) -> Int {
  if is_forward { post.pace } else { road.paces - 1 - post.pace }
}

spec fn Wagon.is_at(self, post: Post, road: Road) -> Bool {
  post.road == @hop.road and paces_to(post, road, @hop.is_forward) == @paces
}

// What its load owes at the crossings that it has still to pass on this road.
spec fn Wagon.duty_ahead(self, road: Road, law: Law) -> Int {
  law.crossings.sum(crossing => @owed_ahead(crossing, road, law))
}

spec fn Wagon.owed_ahead(self, crossing: Crossing, road: Road, law: Law) -> Int {
  is_ahead =
    crossing.post.road == @hop.road and paces_to(crossing.post, road, @hop.is_forward) >= @paces
  if is_ahead { owed(law, @item, crossing, @hop.is_forward) } else { 0 }
}

// Goes one pace. If that takes it over a border, it pays what the law asks now, even if it set out
// before the border was drawn.
pub fn Wagon.roll(edit self, road: Road, law: Law) -> Inspection? {
  // It's inspected just when it passes a customs house, and by that one.
  claim (result is none) == law.crossings.all(crossing => not (old self).is_at(crossing.post, road))
  claim if result is some(seen) {
    law.crossings.has(seen.crossing)
      and (old self).is_at(seen.crossing.post, road)
      and seen.is_forward == @hop.is_forward
  }

  // No duty on the road is skipped, and none is paid twice.
  claim if law.has_distinct_posts() {
    @item.duty + @duty_ahead(road, law) == old @item.duty + (old self).duty_ahead(road, law)
  }

  claim identical(self, Wagon { ..old self, item: @item, paces: @paces })
    and @paces == old @paces + 1
  claim if result is some(seen) {
    seen.verdict
      == law.assess(old @item, seen.crossing.entered(@hop.is_forward), seen.crossing.rate)
  }

  claim @item.duty == old @item.duty + (result?.verdict.cents() else 0)
  claim @item.record == old @item.record and @item.good == old @item.good

  // The duty goes to the country that it's entering, and to no other.
  claim every country: Country {
    paid = if result is some(seen)
        and country == (if @hop.is_forward { seen.crossing.after } else { seen.crossing.before }) {
      seen.verdict.cents()
    } else {
      0
    }

    @item.receipts[country] == old @item.receipts[country] + paid
  }

  is_forward = @hop.is_forward
  pace = if is_forward { @paces } else { road.paces - 1 - @paces }
  @paces += 1
  crossing = try law.crossings.first_where(c => c.post.road == @hop.road and c.post.pace == pace)
  verdict = law.assess(@item, crossing.entered(is_forward), crossing.rate)
  @item.pay_duty(crossing.entered(is_forward), verdict.cents())
  Inspection { crossing, is_forward, verdict }
}

// With `roll`'s claims, this says that a wagon pays just the duty that its road was priced with.
pub proof fn a_road_charges_what_it_quotes(wagon: Wagon, roads: [Road], law: Law) {
  require transport.fits(law, roads) and transport.is_true_hop(wagon.hop, roads, law, wagon.item)

  spec road = roads[wagon.hop.road]
  claim if wagon.paces == 0 { wagon.duty_ahead(road, law) == wagon.hop.duty }
  claim if wagon.paces == road.paces { wagon.duty_ahead(road, law) == 0 }
}

// Call this at the end of a hop. It returns true if the item has been delivered. Otherwise the
// driver chooses the next road afresh, since the borders may have moved.
pub fn Wagon.reach_town(edit self, roads: [Road], law: Law) -> Bool {
  claim result == (old @hop.to == @buyer)
  claim @carriage == old @carriage + old @hop.carriage
  claim (@id, @seller, @buyer, @waited) == old (@id, @seller, @buyer, @waited)

  // It forgets only the lanes that have opened, and takes none of the others.
  claim result or every hop: Hop {
    @closed_all_along.has(hop.lane()) == (old self).is_still_closed(hop, law)
  }

  claim result or not @closed_all_along.has(@hop.lane())

  // All the carriage, and no duty, is recorded as the seller's work.
  claim if result {
    @item.record == old @item.record + [Work { town: @seller, job: :carriage, cents: @carriage }]
      and (@item.good, @item.duty, @hop) == old (@item.good, @item.duty, @hop)
      and @item.receipts == old @item.receipts
  } else {
    identical(@item, old @item)
      and @paces == 0
      and @hop.from == old @hop.to
      and @hop == (old self).hops_ahead(roads, law).first()
      and transport.is_true_hop(@hop, roads, law, @item)
  }

  @carriage += @hop.carriage
  if @hop.to == @buyer {
    @item.add_work(Work { town: @seller, job: :carriage, cents: @carriage })
    return true
  }

  (@hop, @paces, @closed_all_along) = (@hops_ahead(roads, law)[0], 0, @still_closed(law))
  false
}

// The rest of its journey after this hop, as the law stands. It takes no closed lane, unless a new
// ban has left it no other way. Even then it takes none that has been closed all along.
pub fn Wagon.hops_ahead(self, roads: [Road], law: Law) -> List<Hop> {
  spec open = transport.open_network(roads, law, @item)
  spec can_go_round = any way: List<Hop> { leads(open, way, @hop.to, @buyer) }
  spec allowed = transport.network(roads, law, @item).filter(hop => not @is_still_closed(hop, law))
  spec network = if can_go_round { open } else { allowed }
  claim leads(network, result, @hop.to, @buyer)
  claim every way: List<Hop> {
    if leads(network, way, @hop.to, @buyer) { cost_of(result) <= cost_of(way) }
  }

  claim every hop in result { not @is_still_closed(hop, law) }

  if routes.cheapest(transport.open_network(roads, law, @item), @hop.to, @buyer) is some(route) {
    return route.hops
  }

  hops = transport.network_without(@still_closed(law), roads, law, @item)
  route = routes.cheapest(hops, @hop.to, @buyer)
  route?.hops else panic("the route that it last chose has no lane that was closed all along")
}

// The hop was closed to its load when it set out, and still is.
spec fn Wagon.is_still_closed(self, hop: Hop, law: Law) -> Bool {
  @closed_all_along.has(hop.lane()) and meets_ban(hop, law, @item.good)
}

fn Wagon.still_closed(self, law: Law) -> List<Lane> {
  claim every hop: Hop { result.has(hop.lane()) == @is_still_closed(hop, law) }

  closed = transport.closed_lanes(law, @item.good)
  @closed_all_along.filter(lane => closed.has(lane))
}
