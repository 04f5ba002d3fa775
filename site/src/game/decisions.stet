// The policy in force, the ways to change it, and Undo.
import extra/undo { History }
import ../map/lessons { Lesson }
import ../map/policy { Policy }
import ../map/stroke { Stroke }
import ../rules/customs { Post, Tariff }
import ../rules/goods { Good }
import ../rules/units { Country, Percent }
import ./saving

pub var policy = saving.load().policy()
pub var history = History<Policy>.new(max_steps: 100)

pub fn undo() {
  end_slide()
  @history.undo(edit @policy)
}

pub fn redo() {
  end_slide()
  @history.redo(edit @policy)
}

fn change<E>(make_change: fn(edit Policy) fails E) {
  end_slide()
  @history.change(edit @policy, make_change)
}

pub fn start_lesson(lesson: Lesson) { change(it => it = lesson.policy()) }

pub fn draw_border(line: Stroke) { change(it => it.draw_border(line)) }

pub fn remove_border(a: Country, b: Country) { change(it => it.remove_border(a, b)) }

pub fn set_member(country: Country, is_member: Bool) {
  change(it => it.set_member(country, is_member))
}

pub fn set_tariff(country: Country, good: Good, tariff: Tariff) {
  change(it => it.set_tariff(country, good, tariff))
}

// ## The sliders

pub type Dial = every_rate | rate_at(Post) | tariff(Country, Good) | threshold

// The slider whose moves are being gathered into one step to undo.
var sliding: Dial? = none

// The world follows a slider as it moves, but a whole drag, or a run of keys, is one step to undo.
pub fn slide(dial: Dial, percent: Percent) {
  if @sliding != dial { @history.record(@policy) }
  @sliding = dial
  match dial {
    :every_rate => @policy.set_every_rate(percent)
    :rate_at(post) => @policy.set_rate(post, percent)
    :tariff(country, good) => @policy.set_tariff(country, good, :rate(percent))
    :threshold => @policy.set_threshold(percent)
  }
}

pub fn end_slide() { @sliding = none }
