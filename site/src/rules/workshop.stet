// A town's workshop, which turns what it buys into what it sells.
import ./goods { Good, Item, Work }
import ./units { Cents, TownId, ticks_per_second }

pub table Trade | buys: Good? | makes: Good? {
  forest        | none        | :timber
  sawmill       | :timber     | :boards
  turnery       | :boards     | :legs
  joinery       | :legs       | :table
  market        | :table      | none
}

const work_ticks = 14

// How far back a workshop looks when it decides how much to keep in hand.
const memory_ticks = 24 * ticks_per_second

// Stock that nobody buys goes to the townspeople after this long. Otherwise, one batch that was
// made under a high duty would block the shelf for ever.
const shelf_life_ticks = 30 * ticks_per_second

pub data Stock { item: Item, made_at: Int }

// `yard` has the parts that have arrived, and `sales` has the times of the recent sales.
pub data Workshop {
  trade: Trade,
  wage: Cents,
  yard: List<Item> = [],
  shelf: List<Stock> = [],
  sales: List<Int> = [],
  progress: Int = 0,
}

// A workshop that sells more keeps more in hand, so its trade can grow and wither.
pub fn Workshop.wants_more(self, on_order: Int) -> Bool {
  @shelf.size + @yard.size + on_order < 2 + (@sales.size * 2).ceil_div(3)
}

pub fn Workshop.has_work(self) -> Bool {
  if @trade == :forest { @wants_more(0) } else { not @yard.is_empty() }
}

// Does one tick of work.
pub fn Workshop.work(edit self, town: TownId, now: Int) {
  // An item is made from the oldest part in the yard, and gains just this town's wage.
  claim identical(@shelf, old @shelf) and identical(@yard, old @yard)
    or (old self).has_made_one(self, town, now)
  claim @trade == old @trade and @wage == old @wage

  // A workshop that has a part to work on never idles, and is done after `work_ticks`.
  claim if old @trade is :sawmill | :turnery | :joinery and not (old @yard).is_empty() {
    if old @progress + 1 < work_ticks {
      @progress == old @progress + 1
    } else {
      @shelf.size == old @shelf.size + 1
    }
  }

  good = @trade.makes else return
  if not @has_work() { return }
  @progress += 1
  if @progress < work_ticks { return }

  @progress = 0
  var item = if @trade == :forest { goods.standing_tree() } else { @yard.remove(0) }
  item.add_work(Work { town, job: :making(good), cents: @wage })
  @shelf.push(Stock { item, made_at: now })
}

spec fn Workshop.has_made_one(self, after: Workshop, town: TownId, now: Int) -> Bool {
  (some(good), some(made)) = (@trade.makes, after.shelf.last()) else return false
  work = Work { town, job: :making(good), cents: @wage }
  is_from_part = if @trade == :forest {
    made.item.record == [work] and made.item.duty == 0 and after.yard == @yard
  } else {
    @yard.first() is some(part)
      and made.item.record == part.record + [work]
      and made.item.duty == part.duty
      and made.item.receipts == part.receipts
      and after.yard == @yard[1..]
  }

  is_from_part and made.item.good == good and made.made_at == now and after.shelf == @shelf + [made]
}

pub fn Workshop.sell(edit self, slot: Size, now: Int) -> Item {
  @sales.push(now)
  @shelf.remove(slot).item
}

// Forgets old sales, and returns the oldest item if it has been on the shelf too long.
pub fn Workshop.clear_out(edit self, now: Int) -> Item? {
  claim if (old @shelf).first() is some(stock) and now - stock.made_at >= 30 * ticks_per_second {
    result == stock.item and @shelf == (old @shelf)[1..]
  } else {
    result is none and identical(@shelf, old @shelf)
  }

  @sales.retain(sold_at => now - sold_at < memory_ticks)
  oldest = try @shelf.first()
  if now - oldest.made_at < shelf_life_ticks { return none }
  @shelf.remove(0).item
}
