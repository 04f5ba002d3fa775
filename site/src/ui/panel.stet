// The panel beside the map, where the student sets the rules.
import ../game
import ../map/lessons { Lesson }
import ../map/nations
import ./parts { Slider, Swatch }

pub view Panel() {
  <aside>
    <header>
      <h1>"Draw a Border Anywhere"</h1>
      <p class="muted">
        "Timber becomes boards, legs and then tables. The stripes on each load show where its value was added."
      </p>
    </header>
    <Rules/>
    <Lessons/>
  </aside>
}

view Rules() {
  club = game.policy.law.club

  <section>
    <Slider label="Duty at every crossing" dial={:every_rate} percent={game.policy.usual_rate}/>
    <h2>"The club"</h2>
    <div class="members" role="group" aria-label="The club's members">
      for country in game.policy.atlas.countries() {
        <label>
          <input
            type="checkbox"
            checked={club.members[country]}
            on.change={game.set_member(country, checked)}
          />
          <Swatch country={country}/>
          {nations.title(country)}
        </label>
      }
    </div>
    <Slider label="Tables enter free if the club added" dial={:threshold} percent={club.threshold}/>
  </section>
}

view Lessons() {
  <section>
    <h2>"Start from"</h2>
    <div class="lessons">
      for lesson in Lesson.all {
        <button class="small" on.click={game.start_lesson(lesson)}>{lesson.title}</button>
      }
    </div>
  </section>
}
