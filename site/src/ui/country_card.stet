// One country, and its tariffs.
import ../game/decisions
import ../map/nations
import ../rules/goods { Good }
import ../rules/units { Country }
import ./parts { Card, Range }

pub view CountryCard(country: Country) {
  <Card title="{nations.title(country)}'s tariffs">
    <p>"A wagon pays these as it enters, even if it's only passing through."</p>
    <div>
      <div class="tariff choices" aria-hidden="true">
        <small>"as the crossing"</small>
        <small>"banned"</small>
      </div>
      for good in Good.all { <Tariff country={country} good={good}/> }
    </div>
  </Card>
}

// Until there's a rate, its slider waits at the crossings' usual one.
view Tariff(country: Country, good: Good) {
  tariff = decisions.policy.law.tariff(country, good)
  percent = if tariff is :rate(own) { own } else { decisions.policy.usual_rate }

  <div class="tariff" class.unset={tariff is not :rate(_)} class.banned={tariff is :banned}>
    <span>{good.plural}</span>
    <Range label="Tariff on {good.plural}" dial={:tariff(country, good)} percent={percent}/>
    <b>
      if tariff is :rate(_) { "{percent}%" } else { "–" }
    </b>
    <label>
      <input
        type="checkbox"
        aria-label="Charge {good.plural} as the crossing"
        checked={tariff is :as_crossing}
        on.change={decisions.set_tariff(
          country,
          good,
          if checked { :as_crossing } else { :rate(percent) },
        )}
      />
    </label>
    <label>
      <input
        type="checkbox"
        aria-label="Ban {good.plural}"
        checked={tariff is :banned}
        on.change={decisions.set_tariff(
          country,
          good,
          if checked { :banned } else { :as_crossing },
        )}
      />
    </label>
  </div>
}
