// A wagon, which takes one item to its buyer and pays the duty on the way.
import ./customs { Crossing, Law, Verdict }
import ./goods { Item, Work }
import ./market { Road }
import ./routes { Hop }
import ./units { Cents, TownId }

// `paces` is how far it has gone on this hop, and `carriage` is what its finished hops have cost.
pub data Wagon {
  id: Int,
  item: Item,
  seller: TownId,
  buyer: TownId,
  hop: Hop,
  paces: Size = 0,
  carriage: Cents = 0,
}

pub data Inspection { crossing: Crossing, is_forward: Bool, verdict: Verdict }

// Goes one pace. If that takes it over a border, it pays what the law asks now, even if it set out
// before the border was drawn.
pub fn Wagon.roll(edit self, road: Road, law: Law) -> Inspection? {
  claim if result is some(seen) {
    seen.verdict
      == law.assess(old @item, seen.crossing.entered(@hop.is_forward), seen.crossing.rate)
  }

  claim @item.duty == old @item.duty + (result?.verdict.cents() else 0)
  claim @item.record == old @item.record

  is_forward = @hop.is_forward
  pace = if is_forward { @paces } else { road.paces - 1 - @paces }
  @paces += 1
  crossing = try law.crossings.first_where(c => c.post.road == @hop.road and c.post.pace == pace)
  verdict = law.assess(@item, crossing.entered(is_forward), crossing.rate)
  @item.pay_duty(verdict.cents())
  Inspection { crossing, is_forward, verdict }
}

// Call this at the end of a hop. It returns true if the item has been delivered. Otherwise the
// driver chooses the next road afresh, since the borders may have moved.
pub fn Wagon.reach_town(edit self, roads: [Road], law: Law) -> Bool {
  @carriage += @hop.carriage
  if @hop.to == @buyer {
    @item.add_work(Work { town: @seller, job: :carriage, cents: @carriage })
    return true
  }

  (@hop, @paces) = (@hops_ahead(roads, law)[0], 0)
  false
}

// The rest of its journey after this hop, as the law stands.
pub fn Wagon.hops_ahead(self, roads: [Road], law: Law) -> List<Hop> {
  route = routes.cheapest(market.network(roads, law, @item), @hop.to, @buyer)
  route?.hops else panic("a wagon only sets out for a town that it can reach")
}
