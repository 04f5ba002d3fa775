import ./samples

test "the members' shares are added together, and exactly the threshold is enough" {
  enough = samples.item(:table, [(0, 4000), (1, 3000), (2, 3000)])
  expect samples.law().assess(enough, 1, 25) == :exempt
}

test "a table that's one cent short pays in full" {
  short = samples.item(:table, [(0, 4001), (1, 3000), (2, 2999)])
  expect samples.law().assess(short, 1, 25) == :charged(2500)
}

test "a country outside the club charges the club's tables" {
  expect samples.law().assess(samples.item(:table, [(1, 999)]), 0, 10) == :charged(99)
}

test "parts pay even inside the club" (good: goods.Good) {
  verdict = samples.law().assess(samples.item(good, [(1, 1000)]), 2, 30)
  expect verdict == (if good == :table { :exempt } else { :charged(300) })
}

test "duty that was paid earlier isn't taxed, and doesn't count toward the threshold" {
  var taxed = samples.item(:table, [(0, 5000), (1, 5000)])
  taxed.pay_duty(1, 9000)
  expect samples.law(threshold: 51).assess(taxed, 1, 10) == :charged(1000)
  expect samples.law(threshold: 50).assess(taxed, 1, 10) == :exempt
}

test "a tariff replaces the crossing's rate for its own good, on the way into its own country" {
  var law = samples.law()
  law.tariffs[1][Int(Good.boards)] = :rate(40)
  (boards, timber) = (samples.item(:boards, [(0, 2399)]), samples.item(:timber, [(0, 900)]))
  expect (law.assess(boards, 1, 25), law.assess(boards, 0, 25)) == (:charged(959), :charged(599))
  expect (law.assess(timber, 1, 25), law.assess(timber, 0, 25)) == (:charged(225), :charged(225))
  expect (law.assess(boards, 1, 10), law.assess(boards, 0, 10)) == (:charged(959), :charged(239))
}

test "a tariff of 0% isn't the same as having none" {
  var law = samples.law()
  law.tariffs[0][Int(Good.legs)] = :rate(0)
  expect law.assess(samples.item(:legs, [(1, 4000)]), 0, 25) == :charged(0)
}

test "the club's tables are exempt from a member's tariff, and its parts aren't" {
  var law = samples.law()
  law.tariffs[1] = [:as_crossing, :as_crossing, :rate(10), :rate(100)]
  expect law.assess(samples.item(:table, [(0, 2800), (2, 4200)]), 1, 25) == :exempt
  expect law.assess(samples.item(:table, [(0, 2801), (2, 4199)]), 1, 25) == :charged(7000)
  expect law.assess(samples.item(:legs, [(2, 4000)]), 1, 25) == :charged(400)
}

test "a crossing's range takes in both countries' tariffs, and its own rate only while that's used" {
  crossing = Crossing { post: Post { road: 0, pace: 0 }, before: 0, after: 1, rate: 25 }
  var law = samples.law()
  law.tariffs[2] = [:rate(100); good_count]
  expect law.rate_range(crossing) == (25, 25)
  law.tariffs[1] = [:rate(40); good_count]
  expect law.rate_range(crossing) == (25, 40)
  law.tariffs[0] = [:rate(50), :rate(30), :rate(30), :rate(30)]
  expect law.rate_range(crossing) == (30, 50)
}

test "a crossing's range leaves out what's banned, and there's none once everything is" {
  crossing = Crossing { post: Post { road: 0, pace: 0 }, before: 0, after: 1, rate: 25 }
  (one, other) = each((0, 1), (1, 0))
  var law = samples.law()
  law.tariffs[2] = [:banned; good_count]
  expect not law.has_ban_at(crossing)
  law.tariffs[one] = [:banned; good_count]
  expect law.has_ban_at(crossing) and law.rate_range(crossing) == (25, 25)
  law.tariffs[other] = [:banned, :rate(40), :rate(70), :banned]
  expect law.rate_range(crossing) == (40, 70)
  law.tariffs[other] = [:banned; good_count]
  expect law.rate_range(crossing) is none
}
