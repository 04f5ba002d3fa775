import ../rules/samples

test "a table that just misses the threshold isn't rounded up to it" {
  short = samples.item(:table, [(0, 4001), (1, 5999)])
  expect standing(short, samples.law())
    == "The club added 59.9% and asks for 60%, so it pays in full."
  expect standing(short, samples.law(threshold: 59)).ends_with("so it enters any member free.")
  expect makers(short) == "Firwood → Millrace"
}
