// What a customs house charges, and whom it lets through free.
import json { Json }
import ./goods { Good, Item, good_count }
import ./units { Cents, Country, Owners, Percent, most_countries }

// `threshold` is the least share of a table's value that the members must have added.
pub data Club is Json {
  members: [Bool; most_countries] = [false; most_countries],
  threshold: Percent = 60,
}

// A place on a road, counted in paces from the road's start.
pub data Post is Json { road: Size, pace: Size }

// A border crosses a road at `post`. The country `before` is on the side of the road's start.
pub data Crossing { post: Post, before: Country, after: Country, rate: Percent }

pub fn Crossing.entered(self, is_forward: Bool) -> Country {
  if is_forward { @after } else { @before }
}

// What a country does about one good that enters it.
pub type Tariff = as_crossing | rate(Percent) | banned

pub type Tariffs = [Tariff; good_count]

pub const no_tariffs: Tariffs = [:as_crossing; good_count]

// All that trade needs to know about the borders.
pub data Law {
  owners: Owners,
  crossings: List<Crossing>,
  club: Club,
  tariffs: [Tariffs; most_countries] = [no_tariffs; most_countries],
}

pub fn Law.tariff(self, country: Country, good: Good) -> Tariff { @tariffs[country][Int(good)] }

pub fn Law.bans(self, country: Country, good: Good) -> Bool { @tariff(country, good) is :banned }

// The rate that a good meets as it enters a country, unless it's exempt. A banned good only comes
// if it had set out before the ban, and then meets the crossing's.
pub fn Law.rate_for(self, good: Good, entering: Country, crossing_rate: Percent) -> Percent {
  if @tariff(entering, good) is :rate(own) { own } else { crossing_rate }
}

// Whether any good is banned at a crossing, either way.
pub fn Law.has_ban_at(self, crossing: Crossing) -> Bool {
  claim result == any good: Good {
    @tariffs[crossing.before][Int(good)] == :banned
      or @tariffs[crossing.after][Int(good)] == :banned
  }

  Good.all.any(good => @bans(crossing.before, good) or @bans(crossing.after, good))
}

// The same bans, with no duty and no club. Only the customs houses that have a ban are left.
pub fn Law.bans_alone(self) -> Law {
  claim every country: Country {
    every good: Good { result.bans(country, good) == @bans(country, good) }
  }

  claim every kept in result.crossings {
    any crossing in @crossings { kept == Crossing { ..crossing, rate: 0 } }
  }

  claim every crossing in @crossings {
    if @has_ban_at(crossing) { result.crossings.has(Crossing { ..crossing, rate: 0 }) }
  }

  var tariffs = @tariffs
  for edit own in tariffs {
    for edit tariff in own {
      if tariff is :rate(_) { tariff = :as_crossing }
    }
  }

  crossings = @crossings.filter(it => @has_ban_at(it)).map(it => Crossing { ..it, rate: 0 })
  Law { owners: @owners, crossings, club: Club {}, tariffs }
}

// The lowest and the highest of the rates that the goods meet at a crossing, either way, leaving
// out those that are banned. It's none if they all are.
pub fn Law.rate_range(self, crossing: Crossing) -> (Percent, Percent)? {
  spec sides = [crossing.before, crossing.after]
  claim (result is none) == every good: Good { sides.all(entering => @bans(entering, good)) }
  claim if result is some((lowest, highest)) {
    every good: Good {
      every entering in sides {
        @bans(entering, good) or lowest <= @rate_for(good, entering, crossing.rate) <= highest
      }
    }
  }

  rates = Good.all.flat_map(good => {
    [crossing.before, crossing.after]
      .filter(entering => not @bans(entering, good))
      .map(entering => @rate_for(good, entering, crossing.rate))
  })

  (try rates.min(), try rates.max())
}

pub spec fn Law.has_distinct_posts(self) -> Bool {
  every later in 0..@crossings.size {
    every earlier in 0..later { @crossings[earlier].post != @crossings[later].post }
  }
}

pub type Verdict = exempt | charged(Cents)

pub fn Verdict.cents(self) -> Cents {
  claim if self is :charged(cents) { result == cents } else { result == 0 }

  match self {
    :exempt => 0
    :charged(cents) => cents
  }
}

spec fn added_in_club(law: Law, item: Item) -> Int {
  item.record.sum(work => if law.club.members[law.owners[work.town]] { work.cents } else { 0 })
}

// What an item owes at a crossing, in the words of the rules.
pub spec fn owed(law: Law, item: Item, crossing: Crossing, is_forward: Bool) -> Int {
  entering = if is_forward { crossing.after } else { crossing.before }
  has_enough = added_in_club(law, item) * 100 >= item.value * law.club.threshold
  if item.good == :table and law.club.members[entering] and has_enough {
    0
  } else {
    rate = if law.tariffs[entering][Int(item.good)] is :rate(own) { own } else { crossing.rate }
    item.value * rate / 100
  }
}

// How much of the item's value was added inside the club.
pub fn Law.club_value(self, item: Item) -> Cents {
  claim result == added_in_club(self, item)

  var total: Cents = 0
  for work in item.record {
    if @club.members[@owners[work.town]] { total += work.cents }
  }

  total
}

// Nothing is rounded here, so 59.99% doesn't pass for 60%.
pub fn Law.qualifies(self, item: Item) -> Bool {
  item.good == :table and @club_value(item) * 100 >= item.value * @club.threshold
}

pub fn Law.assess(self, item: Item, entering: Country, crossing_rate: Percent) -> Verdict {
  spec has_enough = added_in_club(self, item) * 100 >= item.value * @club.threshold
  claim (result is :exempt) == (item.good == :table and @club.members[entering] and has_enough)

  // The duty is the rate's share of the value before duty, rounded down to a cent. The rate is the
  // tariff of the country that's entered, and only if there's none is it the crossing's.
  spec rate = if @tariffs[entering][Int(item.good)] is :rate(own) { own } else { crossing_rate }
  claim if result is :charged(cents) { cents * 100 <= item.value * rate < (cents + 1) * 100 }

  // No customs house takes more than an item is worth.
  claim result.cents() <= item.value

  // A good that a country has set at 0% enters it free, whatever the crossing charges.
  claim if @tariffs[entering][Int(item.good)] == :rate(0) { result.cents() == 0 }

  // While the club asks for anything, a table that outsiders made from start to finish pays.
  spec is_foreign = every work in item.record { not @club.members[@owners[work.town]] }
  claim if is_foreign and item.value > 0 and @club.threshold > 0 { result is not :exempt }

  if @club.members[entering] and @qualifies(item) { return :exempt }
  :charged(item.value * @rate_for(item.good, entering, crossing_rate) / 100)
}
