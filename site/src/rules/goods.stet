// Goods, and the record that each item carries of where its value was added.
import ./units { Cents, Country, Owners, TownId, most_countries }

pub table Good | plural: Str | title: Str {
  timber       | "timber"    | "Timber"
  boards       | "boards"    | "Boards"
  legs         | "legs"      | "Legs"
  table        | "tables"    | "A table"
}

pub const good_count = 4

expect Good.all.size == good_count

pub type Job = making(Good) | carriage

// Work is recorded by town, so that a record stays true when the borders move.
pub data Work { town: TownId, job: Job, cents: Cents }

// `value` is the item's value before duty. `duty` is all that has been paid on it and on its parts,
// and `receipts` has how much of that went to each country, by the name that it had at the time.
pub type Item {
  pub readonly good: Good,
  pub readonly record: List<Work>,
  pub readonly value: Cents,
  pub readonly duty: Cents,
  pub readonly receipts: [Cents; most_countries] = [0; most_countries],
}
  claim @value == @record.sum(work => work.cents)
  claim @duty == @receipts.sum()

// A tree is worth nothing until someone fells it.
pub fn standing_tree() -> Item { Item { good: :timber, record: [], value: 0, duty: 0 } }

// A seller passes on every cost, including the duty.
pub fn Item.price(self) -> Cents { @value + @duty }

pub spec fn Item.was_last_worked_in(self, town: TownId) -> Bool { @record.last()?.town == town }

pub fn Item.add_work(edit self, work: Work) {
  claim @record == old @record + [work]
  claim @value == old @value + work.cents and @duty == old @duty and @receipts == old @receipts
  claim @good == if work.job is :making(good) { good } else { old @good }

  if work.job is :making(good) { @good = good }
  @record.push(work)
  @value += work.cents
}

pub fn Item.pay_duty(edit self, collector: Country, cents: Cents) {
  // Duty never counts as value that a country added.
  claim identical(self, Item { ..old self, duty: @duty, receipts: @receipts })
  claim @duty == old @duty + cents
  claim every country: Country {
    @receipts[country] == old @receipts[country] + (if country == collector { cents } else { 0 })
  }

  @duty += cents
  @receipts[collector] += cents
}

pub spec fn added_in(record: [Work], owners: Owners, country: Int) -> Int {
  record.sum(work => if owners[work.town] == country { work.cents } else { 0 })
}

// The value that was added in each country.
pub fn Item.shares(self, owners: Owners) -> [Cents; most_countries] {
  claim result.sum() == @value
  claim every country in 0..most_countries { result[country] == added_in(@record, owners, country) }

  var shares: [Cents; most_countries] = [0; most_countries]
  for done, work in @record {
    invariant shares.sum() == @record[..done].sum(earlier => earlier.cents)

    shares[owners[work.town]] += work.cents
  }

  shares
}
