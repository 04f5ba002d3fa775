import ../rules/customs { Club }
import ../rules/goods
import ../rules/samples
import ../rules/units { Percent }

test "a table that just misses the threshold isn't rounded up to it" {
  short = samples.item(:table, [(0, 4001), (1, 5999)])
  expect standing(short, samples.law())
    == "The club added 59.9% and asks for 60%, so it pays in full."
  expect standing(short, samples.law(threshold: 59)).ends_with("so it enters any member free.")
  expect makers(short) == "Firwood → Millrace"
}

test "the papers give each country's share of the value before duty" {
  var item = samples.item(:table, [(2, 1000), (0, 2000), (2, 5000)])
  item.pay_duty(1, 4000)
  expect rows_for(item, samples.law().owners).map(row => "{row.name} {row.value} {row.share}")
    == ["Verdany $20.00 25.0%", "Azuria $60.00 75.0%"]
}

test "the papers promise free entry just when a member's customs would give it" (
  good: goods.Good,
  outside: u8,
  inside: u8,
  threshold: Percent,
) {
  (item, law) =
    (samples.item(good, [(0, Int(outside) + 1), (1, inside)]), samples.law(threshold: threshold))
  expect standing(item, law).ends_with("enters any member free.")
    == (law.assess(item, 2, 25) is :exempt)
}

test "the papers say why the club is no help" {
  var law = samples.law()
  expect standing(samples.item(:legs, [(1, 100)]), law) == "Only a finished table can go duty-free."
  law.club = Club { threshold: 0 }
  expect standing(samples.item(:table, [(1, 100)]), law) == "No country has joined the club."
}

test "the papers warn of a ban on tables, if it's a member's" {
  var law = samples.law()
  table = samples.item(:table, [(1, 100)])
  law.tariffs[0][Int(goods.Good.table)] = :banned
  law.tariffs[2][Int(goods.Good.legs)] = :banned
  expect standing(table, law).ends_with("so it enters any member free.")
  law.tariffs[2][Int(goods.Good.table)] = :banned
  expect standing(table, law).ends_with("so it enters any member free, unless a ban keeps it out.")
}
