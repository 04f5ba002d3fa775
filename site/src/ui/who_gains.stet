// The table of what each country gets out of the policy, once trade has settled under it.
import fields
import extra/data_table { column }
import ../gains { Comparison, Gains, Outcome, PriceChange }
import ../game/decisions
import ../game/inspector
import ../game/settling
import ../map/nations
import ../rules/units { Country, most_countries }
import ./parts { Swatch, dollars }

// The island's row has no country.
data GainsRow { country: Country?, name: Text, tables: Cell, price: Cell, added: Cell, duty: Cell }
GainsRow is fields.Fields

data Cell { amount: Text, change: Text = "", trend: Trend = :level }
Cell is fields.Fields

table Trend | mark: Str | word: Str {
  rise      | "▲"       | "up"
  fall      | "▼"       | "down"
  level     | "±"       | "changed by"
}

fn rows_for(found: Gains) -> List<GainsRow> {
  var rows = List<GainsRow>()
  for country in 0..most_countries {
    if not found.law.owners.has(country) { continue }
    rows.push(row_for(country, found.of_country(country)))
  }

  rows + [row_for(none, found.of_island())]
}

fn row_for(country: Country?, outcome: Outcome) -> GainsRow {
  GainsRow {
    country,
    name: if country is some(it) { nations.title(it) } else { "The island" },
    tables: cell_for(outcome.tables, count => "{count}"),
    price: outcome.price.map(price => cell_for(price, cents => dollars(cents)))
      else Cell { amount: "–" },
    added: cell_for(outcome.added, amount => "${amount.with_commas()}"),
    duty: cell_for(outcome.duty, amount => "${amount.with_commas()}"),
  }
}

fn cell_for(compared: Comparison, write: fn(Int) -> Text) -> Cell {
  amount = write(compared.amount)
  change = compared.change else return Cell { amount }
  trend: Trend = if change > 0 { :rise } else if change < 0 { :fall } else { :level }
  Cell { amount, change: write(change.abs()), trend }
}

fn explain(found: PriceChange?) -> Text {
  change = found else return "Nobody on the island buys a table, so there's no price to compare."
  if change.total == 0 and change.duty == 0 {
    return "On the whole island, a table costs the same as under free trade."
  }

  verdict = if change.total == 0 {
    Text("costs the same as")
  } else {
    "is {dollars(change.total.abs())} {if change.total > 0 { "dearer" } else { "cheaper" }} than"
  }

  making = if change.making < 0 {
    "less {dollars(-change.making)} saved on"
  } else {
    "and {dollars(change.making)} of"
  }

  "On the whole island, a table {verdict} under free trade: {dollars(change.duty)} of duty, {making} making and carrying."
}

pub view WhoGains() {
  live columns = [
    column("name", "Country", sortable: false),
    column("tables", "Tables bought", numeric: true, has_data: false),
    column("price", "Mean price", numeric: true, has_data: false),
    column("added", "Value added", numeric: true, has_data: false),
    column("duty", "Duty collected", numeric: true, has_data: false),
  ]
  live rows = settling.gains.map(found => rows_for(found))
  live outcomes = data_table.table(@rows, row => row.name, @columns)

  <section class="gains" class.stale={not settling.has_current_gains} aria-label="Who gains?">
    <header>
      <h2>"Who gains?"</h2>
      <span role="status">
        if settling.gains is none {
          <span class="badge warning">"Working it out…"</span>
        } else if not settling.has_current_gains {
          <span class="badge warning">"Out of date…"</span>
        }
      </span>
    </header>
    <p class="muted">"Settled figures a minute, and changes from free trade."</p>
    <data_table.Table table={@outcomes} label="Who gains?" cards={false}>
      view cell(row, field) {
        match field {
          "tables" => <Amount cell={row.tables}/>
          "price" => <Amount cell={row.price}/>
          "added" => <Amount cell={row.added}/>
          "duty" => <Amount cell={row.duty}/>
          else => if row.country is some(country) {
            <CountryButton country={country}/>
          } else {
            {row.name}
          }
        }
      }
    </data_table.Table>
    if settling.gains is some(found) { <p class="verdict">{explain(found.price_change())}</p> }
  </section>
}

// A row that's out of date may be for a country that has gone.
view CountryButton(country: Country) {
  <button
    class="plain row-link"
    aria-label="{nations.title(country)}, in the table"
    aria-current={inspector.selected == :country(country)}
    disabled={not decisions.policy.law.owners.has(country)}
    on.click={inspector.select(:country(country))}
  >
    <Swatch country={country}/>
    {nations.title(country)}
  </button>
}

view Amount(cell: Cell) {
  <span class="amount">{cell.amount}</span>
  if not cell.change.is_empty() {
    " "
    <small class="change {cell.trend.name}" role="img" aria-label="{cell.trend.word} {cell.change}">
      "{cell.trend.mark}{cell.change}"
    </small>
  }
}
