// Things for a student to try, and how to tell that each has been done.
import json { Json }
import ./map/towns { Town }
import ./rules/customs { Law }
import ./world { World }

pub table Goal | title: Str {
  duty_free    | "Get a table through customs under the club's rule"
  boom_town    | "Protect Kerf's dear sawmill until it booms"
  four_flags   | "Sell a table that four countries worked on"
  full_coffers | "Push the duty to a rate of $2,500 a minute"
  dear_tables  | "Push the price of a table past $110"
  quiet_border | "Tax the borders until crossings fall below 12 a minute"
}

pub Goal is Json

pub fn Goal.is_met(self, world: World, law: Law) -> Bool {
  books = world.books
  match self {
    :duty_free => books.inspections().any(seen => seen.verdict is :exempt)
    :boom_town => world.fortune[Int(Town.kerf)] > 0.85
    :four_flags =>
      books.tables_sold().any(item => item.shares(law.owners).count(share => share > 0) >= 4)
    :full_coffers => books.figures().duty >= 250_000
    :dear_tables => books.figures().table_price is some(price) and price > 11_000
    :quiet_border => is_quiet(world, law)
  }
}

// A new border is quiet only because nobody has reached it yet, so some wagons must have paid.
fn is_quiet(world: World, law: Law) -> Bool {
  paid = law.crossings.sum(crossing => world.books.till(crossing.post).charged)
  paid >= 12 and world.books.figures().crossings < 12
}
