// Who gains from a policy: its settled figures, and how they differ from those of free trade.
import ./rules/customs { Club, Law }
import ./rules/economy { Economy }
import ./rules/ledger { Account, Ledger }
import ./rules/units { Country, ticks_per_second }
import ./world { fresh_economy }

const minutes_run = 6
const minutes_counted = 3
const ticks_per_minute = 60 * ticks_per_second

// The figures are kept with the law that they're for, so they can't be taken for another's.
pub type Gains { pub readonly law: Law, settled: Ledger, free: Ledger }
  claim @settled == settle(@law) and @free == settle(free_trade(@law))

// This is too slow for the page's own thread.
pub fn Gains.new(take law: Law) -> Gains {
  claim result.law == law

  Gains { settled: settle(law), free: settle(free_trade(law)), law }
}

// Customs houses don't slow a wagon, so having none is the same as their charging nothing.
fn free_trade(law: Law) -> Law { Law { owners: law.owners, crossings: [], club: Club {} } }

// Runs a fresh island under this law, and counts the tables that it sells once it has settled.
fn settle(law: Law) -> Ledger {
  claim before Economy.tick(law: used) { used == law }
  claim before Ledger.count(owners: used) { used == law.owners }

  var economy = fresh_economy(), ledger = Ledger()
  for _ in 0..(minutes_run - minutes_counted) * ticks_per_minute { _ = economy.tick(law) }
  for _ in 0..minutes_counted * ticks_per_minute {
    for event in economy.tick(law) {
      if event is :table_sold(town, item) { ledger.count(item, town, law.owners) }
    }
  }

  ledger
}

// A settled amount, and its change from free trade. Both are rounded, but the change is worked out
// before that.
pub data Comparison { amount: Int, change: Int? }

// `price` is in cents, and is none if no table was bought. The rest are for each minute, in tables
// or in dollars.
pub data Outcome { tables: Comparison, price: Comparison?, added: Comparison, duty: Comparison }

pub fn Gains.of_country(self, country: Country) -> Outcome {
  compare(@settled.accounts[country], @free.accounts[country])
}

pub fn Gains.of_island(self) -> Outcome { compare(@settled.island(), @free.island()) }

// How a table's mean price has changed on the whole island, in cents, by cause.
pub data PriceChange { total: Int, duty: Int, making: Int }

pub fn Gains.price_change(self) -> PriceChange? {
  claim if result is some(change) { change.total == change.duty + change.making }

  island = @settled.island()
  total = try price_rise(island, @free.island())
  duty = nearest(island.duty, island.tables)
  PriceChange { total, duty, making: total - duty }
}

fn compare(settled: Account, free: Account) -> Outcome {
  Outcome {
    tables: each_minute(settled.tables, free.tables, 1),
    price: if settled.tables == 0 {
      none
    } else {
      Comparison {
        amount: nearest(settled.spent, settled.tables),
        change: price_rise(settled, free),
      }
    },
    added: each_minute(settled.added, free.added, 100),
    duty: each_minute(settled.duty, free.duty, 100),
  }
}

fn each_minute(settled: Int, free: Int, unit: Int) -> Comparison {
  Comparison {
    amount: nearest(settled, unit * minutes_counted),
    change: nearest(settled - free, unit * minutes_counted),
  }
}

fn price_rise(settled: Account, free: Account) -> Int? {
  if settled.tables == 0 or free.tables == 0 { return none }
  nearest(settled.spent * free.tables - free.spent * settled.tables, settled.tables * free.tables)
}

// Divides, and rounds a half away from zero, so that a fall reads as the same rise would.
fn nearest(amount: Int, parts: Int) -> Int {
  require parts > 0
  claim -parts <= 2 * (result * parts - amount) <= parts

  (2 * amount + (if amount < 0 { -parts } else { parts })) / (2 * parts)
}

expect [7, 6, 5, -5, -6, -7].map(amount => nearest(amount, 4)) == [2, 2, 1, -1, -2, -2]
