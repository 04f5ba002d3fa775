import shading { vec2 }
import test_tabs { css, wait }
import ../map/towns { Town }
import ../rules/customs { Club }
import ../rules/samples
import ../rules/units { Percent }
import ../viewer

test "a wagon's papers give each country's share, and the value before duty" with test_tabs {
  set_time_limit(3m)
  tab = viewer.open_quietly()
  (wagon, place) = viewer.find_wagon(wagon => wagon.item.good == :table and wagon.item.duty > 0)
  viewer.tap(tab, place)
  shares = wagon.item.shares(viewer.first_law().owners)
  expect tab.texts(css(".inspector tbody tr > :nth-child(1)")) == ["Verdany", "Rubria"]
  expect tab.texts(css(".inspector tbody tr > :nth-child(2)")) == shares[..2].map(dollars)
  expect tab.has_text(
    css(".worth"),
    "{dollars(shares.sum())} before duty, and has paid {dollars(wagon.item.duty)}",
  )
}

test "a wagon's papers show a duty that it paid at its buyer's door" with test_tabs {
  set_time_limit(3m)
  tab = viewer.open_quietly()
  (_, place) = viewer.find_wagon(wagon => wagon.buyer == Int(Town.millrace) and wagon.hop.road == 0)
  viewer.draw(tab, [vec2(57.8, 2), vec2(57.8, 30)])
  viewer.tap(tab, place)
  expect tab.texts(css(".worth")) == ["It's worth $9.00 before duty, and has paid $0.00."]
  tab.click("Hurry")
  wait(2s)
  expect tab.texts(css(".worth")) == ["It's worth $9.00 before duty, and has paid $2.25."]
}

test "a table that just misses the threshold isn't rounded up to it" {
  short = samples.item(:table, [(0, 4001), (1, 5999)])
  expect standing(short, samples.law())
    == "The club added 59.9% and asks for 60%, so it pays in full."
  expect standing(short, samples.law(threshold: 59)).ends_with("so it enters any member free.")
  expect makers(short) == "Firwood → Millrace"
}

test "the papers give each country's share of the value before duty" {
  var item = samples.item(:table, [(2, 1000), (0, 2000), (2, 5000)])
  item.pay_duty(1, 4000)
  expect rows_for(item, samples.law().owners).map(row => "{row.name} {row.value} {row.share}")
    == ["Verdany $20.00 25.0%", "Azuria $60.00 75.0%"]
}

test "the papers promise free entry just when a member's customs would give it" (
  good: goods.Good,
  outside: u8,
  inside: u8,
  threshold: Percent,
) {
  (item, law) =
    (samples.item(good, [(0, Int(outside) + 1), (1, inside)]), samples.law(threshold: threshold))
  expect standing(item, law).ends_with("enters any member free.")
    == (law.assess(item, 2, 25) is :exempt)
}

test "the papers say why the club is no help" {
  var law = samples.law()
  expect standing(samples.item(:legs, [(1, 100)]), law) == "Only a finished table can go duty-free."
  law.club = Club { threshold: 0 }
  expect standing(samples.item(:table, [(1, 100)]), law) == "No country has joined the club."
}

test "the papers warn of a ban on tables, if it's a member's" {
  var law = samples.law()
  table = samples.item(:table, [(1, 100)])
  law.tariffs[0][Int(goods.Good.table)] = :banned
  law.tariffs[2][Int(goods.Good.legs)] = :banned
  expect standing(table, law).ends_with("so it enters any member free.")
  law.tariffs[2][Int(goods.Good.table)] = :banned
  expect standing(table, law).ends_with("so it enters any member free, unless a ban keeps it out.")
}
