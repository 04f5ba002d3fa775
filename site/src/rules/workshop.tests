import ./samples

fn work_for(edit shop: Workshop, ticks: Int) {
  for now in 0..ticks { shop.work(4, now) }
}

test "a sawmill makes one lot of boards from each load of timber, and adds its wage" {
  var mill = Workshop { trade: :sawmill, wage: 1500, yard: [samples.item(:timber, [(0, 1200)])] }
  work_for(edit mill, 100)
  expect mill.yard.is_empty()
  expect mill.shelf.map(stock => (stock.item.good, stock.item.value)) == [(:boards, 2700)]
  expect mill.shelf[0].item.record.last() == Work { town: 4, job: :making(:boards), cents: 1500 }
}

test "a forest fells more once it has sold some" {
  var forest = Workshop { trade: :forest, wage: 1200 }
  work_for(edit forest, 100)
  expect forest.shelf.size == 2
  _ = forest.sell(0, 100)
  work_for(edit forest, 100)
  expect forest.shelf.size == 3
}

test "unsold stock is cleared out after thirty seconds" {
  item = samples.item(:timber, [(0, 1200)])
  var forest = Workshop { trade: :forest, wage: 1200, shelf: [Stock { item, made_at: 10 }] }
  expect forest.clear_out(609) is none
  expect forest.clear_out(610) == item
  expect forest.shelf.is_empty()
}
