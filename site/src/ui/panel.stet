// The panel beside the map, where the student sets the rules.
import icons { Icon }
import ../game/challenges
import ../game/decisions
import ../game/inspector
import ../goals { Goal }
import ../map/lessons { Lesson }
import ../map/nations
import ./country_card { CountryCard }
import ./crossing_card { CrossingCard }
import ./gauges { Gauges }
import ./parts { Slider, Swatch }
import ./town_card { TownCard }
import ./wagon_card { WagonCard }
import ./who_gains { WhoGains }

pub view Panel() {
  // If the card is too long for the panel, it's the heading that has to show.
  task show_card {
    restart on inspector.pick_count

    await next_draw()
    Window.scroll_into_view("inspector")
    Window.scroll_into_view("inspector-heading")
  }

  <aside>
    <header>
      <h1>"Draw a Border Anywhere"</h1>
      <p class="muted">
        "Timber becomes boards, legs and then tables. The stripes on each load show where its value was added."
      </p>
    </header>
    <Gauges/>
    <Rules/>
    match inspector.shown {
      some(:country(country)) => <CountryCard country={country}/>
      some(:town(id)) => <TownCard id={id}/>
      some(:wagon(wagon)) => <WagonCard wagon={wagon}/>
      some(:crossing(crossing)) => <CrossingCard crossing={crossing}/>
      none => <section>
        <p class="muted">
          "Pick a country to set its tariffs, or a town, a wagon or a customs house for a closer look."
        </p>
      </section>
    }
    <WhoGains/>
    if inspector.shown is none { <Goals/> }
    <Lessons/>
  </aside>
}

view Rules() {
  club = decisions.policy.law.club

  <section>
    <Slider
      label="Duty at every crossing"
      dial={:every_rate}
      percent={decisions.policy.usual_rate}
    />
    <h2>"The club"</h2>
    <div class="members" role="group" aria-label="The club's members">
      for country in decisions.policy.atlas.countries() {
        <label>
          <input
            type="checkbox"
            checked={club.members[country]}
            on.change={decisions.set_member(country, checked)}
          />
          <Swatch country={country}/>
          {nations.title(country)}
        </label>
      }
    </div>
    <Slider label="Tables enter free if the club added" dial={:threshold} percent={club.threshold}/>
  </section>
}

view Lessons() {
  <section>
    <h2>"Start from"</h2>
    <div class="lessons">
      for lesson in Lesson.all {
        <button class="small" on.click={decisions.start_lesson(lesson)}>{lesson.title}</button>
      }
    </div>
  </section>
}

view Goals() {
  <section>
    <h2>"Things to try"</h2>
    <ul class="goals">
      for goal in Goal.all {
        is_met = challenges.met.has(goal)
        <li class.met={is_met}>
          <Icon name={if is_met { icons.circle_check } else { icons.circle_dashed }}/>
          if is_met { <span class="sr-only">"Done: "</span> }
          {goal.title}
        </li>
      }
    </ul>
  </section>
}
