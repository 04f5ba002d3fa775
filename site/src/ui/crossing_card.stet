// One customs house: its rate and its takings.
import ../game
import ../map/nations
import ../map/roads
import ../rules/customs { Crossing }
import ./parts { Card, Slider, dollars }

pub view CrossingCard(crossing: Crossing) {
  till = game.report.books.till(crossing.post)

  <Card title="Customs house">
    <p>"On the road between {roads.ends_of(crossing.post.road)}."</p>
    <Slider label="Duty at this crossing" dial={:rate_at(crossing.post)} percent={crossing.rate}/>
    <p class="takings">
      "It has taken {dollars(till.cents)} from {till.charged.with_noun("wagon", "wagons")}, "
      "and let {till.exempted.with_noun("club table", "club tables")} through free."
    </p>
    <button class="small" on.click={game.remove_border(crossing.before, crossing.after)}>
      "Unite {nations.title(crossing.before)} and {nations.title(crossing.after)}"
    </button>
  </Card>
}
