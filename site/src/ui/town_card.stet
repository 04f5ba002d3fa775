// One town, and the offers that it's choosing among.
import fields
import extra/data_table { column }
import ../game/clock
import ../game/decisions
import ../map/nations
import ../map/towns { Town }
import ../rules/goods { Good }
import ../rules/market { Offer }
import ../rules/units { Country, TownId }
import ./parts { Card, Swatch, dollars }

data OfferRow {
  country: Country,
  supplier: Text,
  price: Text,
  carriage: Text,
  duty: Text,
  total: Text,
}

OfferRow is fields.Fields

fn row_for(offer: Offer) -> OfferRow {
  OfferRow {
    country: decisions.policy.law.owners[offer.seller],
    supplier: towns.named(offer.seller).title,
    price: dollars(offer.price),
    carriage: dollars(offer.route.hops.sum(hop => hop.carriage)),
    duty: dollars(offer.route.hops.sum(hop => hop.duty)),
    total: dollars(offer.delivered()),
  }
}

fn describe(town: Town) -> Text {
  wage = dollars(town.wage)
  match town.trade {
    :forest => "Its foresters fell timber for {wage}."
    :sawmill => "Its sawmill cuts timber into boards for {wage}."
    :turnery => "Its lathes turn boards into legs for {wage}."
    :joinery => "Its joiners make legs into a table for {wage}."
    :market => "Its shoppers buy tables, if they can afford them."
  }
}

pub view TownCard(id: TownId) {
  town = towns.named(id)

  <Card title="{town.title}, in {nations.title(decisions.policy.law.owners[id])}">
    <p>{describe(town)}</p>
    if town.trade.buys is some(good) { <Offers buyer={id} good={good}/> }
  </Card>
}

view Offers(buyer: TownId, good: Good) {
  live rows =
    clock.report.economy.offers_to(buyer, decisions.policy.law).map(offer => row_for(offer))
  live columns = [
    column("supplier", "From", sortable: false),
    column("price", "Price", sortable: false, numeric: true),
    column("carriage", "Cart", sortable: false, numeric: true),
    column("duty", "Duty", sortable: false, numeric: true),
    column("total", "Total", sortable: false, numeric: true),
  ]
  live offers = data_table.table(@rows, row => row.supplier, @columns)

  // Roads join every town, so nothing but a ban can cut off stock.
  if @rows.is_empty() and clock.report.economy.has_in_stock(good) {
    <p><b>"A ban keeps {good.plural} out."</b>" It cuts off every town that has any in stock."</p>
    return
  }

  <p>
    "These towns have {good.plural} in stock. It buys from the first, by the route that's marked."
  </p>
  <data_table.Table
    table={@offers}
    label="Offers"
    class="offers"
    cards={false}
    empty="Everyone is sold out."
  >
    view cell(row, field) {
      if field == "supplier" { <Swatch country={row.country}/> }
      "{@offers.cell_text(row, field)}"
    }
  </data_table.Table>
}
