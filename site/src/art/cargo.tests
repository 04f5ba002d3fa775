import ../rules/samples

test "each country gets one stripe, as wide as its share, and duty gets none" {
  var item = samples.item(:table, [(2, 1000), (0, 2000), (2, 5000)])
  item.pay_duty(1, 999)
  expect stripes_of(item, samples.law().owners) == [
    Stripe { span: vec2(0, 0.25), color: nations.color(0) },
    Stripe { span: vec2(0.25, 1), color: nations.color(2) },
  ]
}
