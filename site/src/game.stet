// The page's state: the world, the student's policy, and how fast time runs.
import shading { Vec2 }
import storage
import worker
import extra/undo { History }
import widgets/toasts
import ./gains { Gains }
import ./goals { Goal }
import ./map/atlas { Atlas, Refusal }
import ./map/lessons { Lesson }
import ./map/policy { Policy }
import ./map/stroke { Stroke }
import ./rules/customs { Post, Tariff }
import ./rules/goods { Good }
import ./rules/units { Country, Percent }
import ./saved
import ./selection { Selection }
import ./world { World }

pub table Speed | title: Str | factor: F64 {
  paused        | "Pause"    | 0.0
  normal        | "Play"     | 1.0
  fast          | "Hurry"    | 4.0
}

pub type Dial = every_rate | rate_at(Post) | tariff(Country, Good) | threshold

// Each tab has its own, so that two of them can't overwrite each other's maps.
live kept = storage.slot("game", saved.of(Lesson.one_border.policy(), Set()), area: :session)

// The slider whose moves are being gathered into one step to undo.
var sliding: Dial? = none
pub var selected: Selection? = none

// This changes even when what's picked is already selected, and not when a wagon's papers do.
pub var pick_count = 0
pub var shows_supply_lines = false
pub var draft: Stroke? = none
pub var history = History<Policy>.new(max_steps: 100)
pub var policy = @kept.value.policy()
pub var speed = Speed.normal
pub var world = World(@policy.law)
pub var goals_met = Set.of(@kept.value.goals_met)

// The land and the borders that the map shows, as they would be if the pen were lifted now.
pub live shown_atlas = match @draft {
  some(line) => @policy.atlas.divided(line) catch _ { @policy.atlas }
  none => @policy.atlas
}

// They're those of the policy in force, with at most one more cut, and that only under the pen.
tested claim @shown_atlas == @policy.atlas
  or (@draft is not none and has_one_more_cut(@shown_atlas, @policy.atlas))

fn has_one_more_cut(shown: Atlas, in_force: Atlas) -> Bool {
  cut = shown.cuts.last() else return false
  shown.uncut == in_force.uncut
    and shown.cuts == in_force.cuts + [cut]
    and shown.corners[..cut.start] == in_force.corners
}

// The panel reads this copy of the world, so that its numbers hold still long enough to be read.
pub var report = @world
pub live marked_route = @selected?.route(@report.economy, @policy.law) else []

// The latest settled figures, which may be for an earlier policy.
pub var gains: Gains? = none
pub live has_current_gains = @gains is some(found) and found.law == @policy.law

task work_out_gains {
  run while not @has_current_gains
  restart on @policy.law

  // Let a slider come to rest first.
  await sleep(200ms)
  law = @policy.law
  loop {
    if await worker.run(() => Gains(law)) is some(found) {
      @gains = found
      return
    }

    // The worker's script couldn't be loaded.
    await sleep(2s)
  }
}

task save {
  restart on @policy, @goals_met

  @kept.set(saved.of(@policy, @goals_met))
}

task take_stock {
  loop {
    await sleep(500ms)
    @report = @world
    for goal in Goal.all {
      if @goals_met.has(goal) or not goal.is_met(@world, @policy.law) { continue }
      @goals_met.add(goal)
      toasts.show("Done: {goal.title}.", kind: :success)
    }
  }
}

task run_world {
  var last_frame = await Window.next_frame()
  loop {
    now = await Window.next_frame()

    // A hidden tab gets no frames, so the gap is limited.
    @world.advance(@policy.law, min(now - last_frame, 250.0) / 1000.0 * @speed.factor)
    last_frame = now
    if @selected is some(:wagon(seen)) and @world.latest_of(seen.id) is some(wagon) {
      if wagon.item != seen.item { @selected = :wagon(wagon) }
    }
  }
}

pub fn set_speed(chosen: Speed) { @speed = chosen }

pub fn toggle_supply_lines() { @shows_supply_lines = not @shows_supply_lines }

pub fn select(take choice: Selection?) {
  @selected = choice
  @pick_count += 1
}

pub fn select_at(place: Vec2) { select(selection.pick(@world, @policy.law, place)) }

// ## Changing the policy

pub fn undo() {
  end_slide()
  @history.undo(edit @policy)
}

pub fn redo() {
  end_slide()
  @history.redo(edit @policy)
}

fn change<E>(make_change: fn(edit Policy) fails E) {
  end_slide()
  @history.change(edit @policy, make_change)
}

pub fn start_lesson(lesson: Lesson) { change(it => it = lesson.policy()) }

pub fn remove_border(a: Country, b: Country) {
  change(it => it.remove_border(a, b))
  @selected = none
}

pub fn set_member(country: Country, is_member: Bool) {
  change(it => it.set_member(country, is_member))
}

pub fn set_tariff(country: Country, good: Good, tariff: Tariff) {
  change(it => it.set_tariff(country, good, tariff))
}

// The world follows a slider as it moves, but a whole drag, or a run of keys, is one step to undo.
pub fn slide(dial: Dial, percent: Percent) {
  if @sliding != dial { @history.record(@policy) }
  @sliding = dial
  match dial {
    :every_rate => @policy.set_every_rate(percent)
    :rate_at(post) => @policy.set_rate(post, percent)
    :tariff(country, good) => @policy.set_tariff(country, good, :rate(percent))
    :threshold => @policy.set_threshold(percent)
  }
}

pub fn end_slide() { @sliding = none }

// ## Drawing a border

pub fn begin_border(at: Vec2) { @draft = stroke.through([at]) }

// A move that's too small to add a point leaves the draft alone, which spares a new preview.
pub fn extend_border(to: Vec2) {
  var line = @draft else return
  if line.reach(to) { @draft = line }
}

pub fn abandon_border() { @draft = none }

pub fn finish_border() {
  line = @draft.take() else return
  change(it => it.draw_border(line)) catch refusal { toasts.show(explain(refusal)) }
}

table explain(refusal: Refusal) -> Str {
  :too_short          => "Draw a longer line to make a border."
  :divides_no_towns   => "A border needs a town on each side."
  :too_many_countries => "The island has room for eight countries. Remove a border first."
}
