// The accounts that are kept of what happens, for the viewer's sake. Trade never reads them.
import ./customs { Law, Post }
import ./economy { Event }
import ./goods { Item }
import ./units { Cents, TownId, ticks_per_second }
import ./wagon { Inspection, Wagon }

// The running figures cover half a minute.
const recent_ticks = 30 * ticks_per_second

const ticks_between_samples = 2 * ticks_per_second
const most_samples = 90

pub data Entry { at: Int, event: Event }

// What one customs house has done since it opened.
pub data Till { cents: Cents = 0, charged: Int = 0, exempted: Int = 0 }

// `table_price` is the mean, and is none if no table was sold. The rest are for each minute.
pub data RunningFigures { table_price: Cents?, tables: Int, duty: Cents, crossings: Int }

// `history` has the figures at even intervals over the last three minutes.
pub type Books {
  pub readonly recent: List<Entry> = [],
  pub readonly history: List<RunningFigures> = [],
  tills: Map<Post, Till> = Map(),
}
  // Each wagon that a till counts as charged has paid at least a cent.
  claim every _, till in @tills { till.charged <= till.cents }

pub fn Books.new() -> Books { Books {} }

pub fn Books.record(edit self, take events: List<Event>, now: Int) {
  for event in take events {
    if event is :inspected(seen) { @ring_up(seen) }
    @recent.push(Entry { at: now, event })
  }

  @recent.retain(entry => now - entry.at < recent_ticks)
  if now % ticks_between_samples == 0 { @history.push(@figures()) }
  if @history.size > most_samples { _ = @history.remove(0) }
}

fn Books.ring_up(edit self, seen: Inspection) {
  edit till = @tills.get_or_insert(seen.crossing.post, Till {})
  till.cents += seen.verdict.cents()
  if seen.verdict is :exempt { till.exempted += 1 }
  if seen.verdict.cents() > 0 { till.charged += 1 }
}

pub fn Books.forget_history(edit self) { @history.clear() }

// A customs house that's pulled down takes its coins with it.
pub fn Books.close_missing_tills(edit self, law: Law) {
  @tills.retain((post, _) => law.crossings.any(crossing => crossing.post == post))
}

pub fn Books.till(self, post: Post) -> Till { @tills.get(post) else Till {} }

pub fn Books.tables_sold(self) -> List<Item> {
  @recent.filter_map(entry => if entry.event is :table_sold(_, item) { item } else { none })
}

pub fn Books.inspections(self) -> List<Inspection> {
  @recent.filter_map(entry => if entry.event is :inspected(seen) { seen } else { none })
}

pub fn Books.arrival(self, id: Int) -> Wagon? {
  for entry in @recent {
    if entry.event is :arrived(wagon) and wagon.id == id { return wagon }
  }

  none
}

// Each seller and buyer that have lately traded, with the number of their orders.
pub fn Books.supply_lines(self) -> List<(TownId, TownId, Int)> {
  var orders = Map<(TownId, TownId), Int>()
  for entry in @recent {
    if entry.event is :ordered(buyer, offer) { orders.get_or_insert((offer.seller, buyer), 0) += 1 }
  }

  orders.map((pair, count) => (pair.0, pair.1, count)).sorted()
}

pub fn Books.figures(self) -> RunningFigures {
  (tables, inspections) = (@tables_sold(), @inspections())
  to_minute = 60 * ticks_per_second / recent_ticks
  RunningFigures {
    table_price: if tables.is_empty() {
      none
    } else {
      tables.sum(item => item.price()) / tables.size
    },
    tables: tables.size * to_minute,
    duty: inspections.sum(seen => seen.verdict.cents()) * to_minute,
    crossings: inspections.size * to_minute,
  }
}
