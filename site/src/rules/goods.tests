import ./units { town_count }

fn boards() -> Item {
  var item = standing_tree()
  item.add_work(Work { town: 0, job: :making(:timber), cents: 1200 })
  item.add_work(Work { town: 0, job: :carriage, cents: 150 })
  item.pay_duty(1, 300)
  item.add_work(Work { town: 1, job: :making(:boards), cents: 1400 })
  item
}

test "duty raises an item's price, but not its value" {
  expect (boards().good, boards().value, boards().price()) == (:boards, 2750, 3050)
}

test "a new border divides the value that was already added" {
  var owners: Owners = [0; town_count]
  expect boards().shares(owners) == [2750, 0, 0, 0, 0, 0, 0, 0]
  owners[1] = 2
  expect boards().shares(owners) == [1350, 0, 1400, 0, 0, 0, 0, 0]
}
