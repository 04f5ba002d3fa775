import ./samples

test "a sale counts where it's bought, its value where it was added, and its duty where it was paid" {
  var ledger = Ledger(), item = samples.item(:table, [(0, 1000), (1, 2000), (5, 400)])
  item.pay_duty(1, 250)
  item.pay_duty(3, 70)
  for market in [2, 2, 1] { ledger.count(item, market, samples.law().owners) }
  expect ledger.accounts[..4] == [
    Account { added: 4200 },
    Account { tables: 1, spent: 3720, added: 6000, duty: 750 },
    Account { tables: 2, spent: 7440 },
    Account { duty: 210 },
  ]
  expect ledger.island() == Account { tables: 3, spent: 11_160, added: 10_200, duty: 960 }
}
