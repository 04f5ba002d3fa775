import ./customs { Crossing, Verdict }
import ./market { Offer }
import ./routes { Route }
import ./samples

fn crossing(road: Size) -> Crossing {
  Crossing { post: Post { road, pace: 5 }, before: 0, after: 1, rate: 10 }
}

fn inspected(road: Size, verdict: Verdict) -> Event {
  :inspected(Inspection { crossing: crossing(road), is_forward: true, verdict })
}

fn busy_day() -> Books {
  var books = Books(), taxed = samples.item(:table, [(0, 8000)])
  taxed.pay_duty(1, 1000)
  books.record([inspected(0, :charged(300)), inspected(0, :exempt), inspected(1, :charged(50))], 0)
  books.record([:table_sold(4, samples.item(:table, [(0, 7000)])), :table_sold(4, taxed)], 1)
  books
}

test "the figures cover the last half minute, and a till covers all time" {
  var books = busy_day()
  expect books.figures() == RunningFigures { table_price: 8000, tables: 4, duty: 700, crossings: 6 }
  books.record([], 601)
  expect books.figures() == RunningFigures { table_price: none, tables: 0, duty: 0, crossings: 0 }
  expect books.till(crossing(0).post) == Till { cents: 300, charged: 1, exempted: 1 }
}

test "a till closes with its customs house" {
  var books = busy_day()
  books.close_missing_tills(samples.law(crossings: [crossing(1)]))
  expect (books.till(crossing(0).post).cents, books.till(crossing(1).post).cents) == (0, 50)
}

test "a till closes even if another customs house stands on its road" {
  var books = busy_day()
  neighbor = Crossing { ..crossing(0), post: Post { road: 0, pace: 6 } }
  books.close_missing_tills(samples.law(crossings: [neighbor]))
  expect books.till(crossing(0).post) == Till {}
}

test "a supply line runs from the seller to the buyer, and counts their orders" {
  var books = Books()
  for (seller, buyer) in [(5, 2), (1, 2), (5, 2)] {
    books.record([:ordered(buyer, Offer { seller, slot: 0, price: 100, route: Route {} })], 1)
  }

  expect books.supply_lines() == [(1, 2, 1), (5, 2, 2)]
}

test "the history gains a sample every two seconds, and keeps three minutes of them" {
  var books = busy_day()
  for now in 2..=80 { books.record([], now) }
  expect books.history.map(figures => figures.tables) == [0, 4, 4]
  for now in 81..=5000 { books.record([], now) }
  expect books.history.map(figures => figures.tables) == [0; 90]
}
