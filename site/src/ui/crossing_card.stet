// One customs house: its rates and its takings.
import fields
import extra/data_table { column }
import ../game/clock
import ../game/decisions
import ../game/inspector
import ../map/nations
import ../map/roads
import ../rules/customs { Crossing, Law }
import ../rules/goods { Good }
import ../rules/units { Country }
import ./parts { Card, Slider, dollars }

data RateRow { good: Text, forward: Text, back: Text }
RateRow is fields.Fields

fn rows_for(crossing: Crossing, law: Law) -> List<RateRow> {
  Good.all.map(good => RateRow {
    good: good.plural,
    forward: rate_text(law, good, crossing.after, crossing),
    back: rate_text(law, good, crossing.before, crossing),
  })
}

fn rate_text(law: Law, good: Good, entering: Country, crossing: Crossing) -> Text {
  match law.tariff(entering, good) {
    :as_crossing => "{crossing.rate}%"
    :rate(rate) => "{nations.title(entering)}'s {rate}%"
    :banned => "Banned"
  }
}

// The card is closed, so that it doesn't come back with Undo.
fn unite(crossing: Crossing) {
  decisions.remove_border(crossing.before, crossing.after)
  inspector.select(none)
}

pub view CrossingCard(crossing: Crossing) {
  till = clock.report.books.till(crossing.post)

  <Card title="Customs house">
    <p>"On the road between {roads.ends_of(crossing.post.road)}."</p>
    <Slider label="Duty at this crossing" dial={:rate_at(crossing.post)} percent={crossing.rate}/>
    <Rates crossing={crossing}/>
    <p class="takings">
      "It has taken {dollars(till.cents)} from {till.charged.with_noun("wagon", "wagons")}, "
      "and let {till.exempted.with_noun("club table", "club tables")} through free."
    </p>
    <button class="small" on.click={unite(crossing)}>
      "Unite {nations.title(crossing.before)} and {nations.title(crossing.after)}"
    </button>
  </Card>
}

view Rates(crossing: Crossing) {
  live columns = [
    column("good", "Good", sortable: false),
    column("forward", "Into {nations.title(crossing.after)}", sortable: false, numeric: true),
    column("back", "Into {nations.title(crossing.before)}", sortable: false, numeric: true),
  ]
  live rates = data_table.table(rows_for(crossing, decisions.policy.law), row => row.good, @columns)
  live members = [crossing.after, crossing.before].filter(country => {
    decisions.policy.law.club.members[country] and not decisions.policy.law.bans(country, :table)
  })

  <data_table.Table table={@rates} label="What each good pays" class="rates" cards={false}/>
  if decisions.policy.law.has_ban_at(crossing) {
    <p class="in-transit">"A ban stops new orders. Loads that were on the road still arrive."</p>
  }
  if not @members.is_empty() {
    names = @members.map(country => Text(nations.title(country))).join(" or ")
    <p class="exemption">
      "A table enters {names} free if the club added {decisions.policy.law.club.threshold}% of it."
    </p>
  }
}
