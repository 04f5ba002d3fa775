// What each country got out of the tables that were sold.
import ./goods { Item, added_in }
import ./units { Cents, Country, Owners, TownId, most_countries }

// Its shoppers bought `tables` for `spent`. `added` is the value that its towns added to any table
// that was sold, and `duty` is what it collected on those and their parts.
pub data Account { tables: Int = 0, spent: Cents = 0, added: Cents = 0, duty: Cents = 0 }

pub type Ledger { pub readonly accounts: [Account; most_countries] = [Account {}; most_countries] }
  // What shoppers paid is all the value added plus all the duty, to the cent.
  claim @accounts.sum(it => it.spent)
    == @accounts.sum(it => it.added) + @accounts.sum(it => it.duty)

pub fn Ledger.new() -> Ledger { Ledger {} }

pub fn Ledger.count(edit self, item: Item, market: TownId, owners: Owners) {
  claim every country: Country {
    (now, was) = (@accounts[country], (old @accounts)[country])
    bought = if country == owners[market] { 1 } else { 0 }
    now.tables == was.tables + bought
      and now.spent == was.spent + bought * (item.value + item.duty)
      and now.added == was.added + added_in(item.record, owners, country)
      and now.duty == was.duty + item.receipts[country]
  }

  shares = item.shares(owners)
  for country in 0..most_countries {
    @accounts[country].added += shares[country]
    @accounts[country].duty += item.receipts[country]
  }

  @accounts[owners[market]].tables += 1
  @accounts[owners[market]].spent += item.price()
}

pub fn Ledger.island(self) -> Account {
  claim result.spent == result.added + result.duty

  Account {
    tables: @accounts.sum(it => it.tables),
    spent: @accounts.sum(it => it.spent),
    added: @accounts.sum(it => it.added),
    duty: @accounts.sum(it => it.duty),
  }
}
