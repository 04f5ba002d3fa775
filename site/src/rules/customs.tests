import ./samples

test "the members' shares are added together, and exactly the threshold is enough" {
  enough = samples.item(:table, [(0, 4000), (1, 3000), (2, 3000)])
  expect samples.law().assess(enough, 1, 25) == :exempt
}

test "a table that's one cent short pays in full" {
  short = samples.item(:table, [(0, 4001), (1, 3000), (2, 2999)])
  expect samples.law().assess(short, 1, 25) == :charged(2500)
}

test "a country outside the club charges the club's tables" {
  expect samples.law().assess(samples.item(:table, [(1, 999)]), 0, 10) == :charged(99)
}

test "parts pay even inside the club" (good: goods.Good) {
  verdict = samples.law().assess(samples.item(good, [(1, 1000)]), 2, 30)
  expect verdict == (if good == :table { :exempt } else { :charged(300) })
}

test "duty that was paid earlier isn't taxed, and doesn't count toward the threshold" {
  var taxed = samples.item(:table, [(0, 5000), (1, 5000)])
  taxed.pay_duty(9000)
  expect samples.law(threshold: 51).assess(taxed, 1, 10) == :charged(1000)
  expect samples.law(threshold: 50).assess(taxed, 1, 10) == :exempt
}
