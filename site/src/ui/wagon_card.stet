// One wagon's papers, which say where the value of its load was added.
import fields
import extra/data_table { column }
import ../game/decisions
import ../map/nations
import ../map/towns
import ../rules/customs { Law }
import ../rules/goods { Item }
import ../rules/units { Cents, Country, Owners }
import ../rules/wagon { Wagon }
import ./parts { Card, Swatch, dollars }

data ShareRow { country: Country, name: Text, value: Text, share: Text }
ShareRow is fields.Fields

// This rounds down, so a table that just misses the club's threshold never seems to reach it.
fn share_text(part: Cents, item: Item) -> Text {
  tenths = part * 1000 / item.value
  "{tenths / 10}.{tenths % 10}%"
}

fn rows_for(item: Item, owners: Owners) -> List<ShareRow> {
  var rows = List<ShareRow>()
  for country, cents in item.shares(owners) {
    if cents == 0 { continue }
    rows.push(ShareRow {
      country,
      name: nations.title(country),
      value: dollars(cents),
      share: share_text(cents, item),
    })
  }

  rows
}

fn makers(item: Item) -> Text {
  item.record
    .filter(work => work.job is :making(_))
    .map(work => Text(towns.named(work.town).title))
    .join(" → ")
}

fn standing(item: Item, law: Law) -> Text {
  if item.good != :table { return "Only a finished table can go duty-free." }
  if not law.club.members.has(true) { return "No country has joined the club." }
  outcome = if not law.qualifies(item) {
    "it pays in full"
  } else if law.owners.any(country => law.club.members[country] and law.bans(country, :table)) {
    "it enters any member free, unless a ban keeps it out"
  } else {
    "it enters any member free"
  }

  "The club added {share_text(law.club_value(item), item)} and asks for {law.club.threshold}%, so {outcome}."
}

pub view WagonCard(wagon: Wagon) {
  item = wagon.item

  <Card title="{item.good.title} for {towns.named(wagon.buyer).title}">
    <p>"From {makers(item)}."</p>
    <Shares item={item}/>
    <p class="worth">
      "It's worth {dollars(item.value)} before duty, and has paid {dollars(item.duty)}."
    </p>
    <p><b>{standing(item, decisions.policy.law)}</b></p>
  </Card>
}

view Shares(item: Item) {
  live columns = [
    column("name", "Country", sortable: false),
    column("value", "Value added", sortable: false, numeric: true),
    column("share", "Share", sortable: false, numeric: true),
  ]
  live shares =
    data_table.table(rows_for(item, decisions.policy.law.owners), row => row.name, @columns)

  <data_table.Table table={@shares} label="Value added" cards={false}>
    view cell(row, field) {
      if field == "name" { <Swatch country={row.country}/> }
      "{@shares.cell_text(row, field)}"
    }
  </data_table.Table>
}
