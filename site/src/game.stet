// The page's state: the world, the student's policy, and how fast time runs.
import shading { Vec2 }
import extra/undo { History }
import widgets/toasts
import ./map/atlas { Atlas, Refusal }
import ./map/lessons { Lesson }
import ./map/policy { Policy }
import ./map/stroke { Stroke }
import ./world { World }

pub table Speed | title: Str | factor: F64 {
  paused        | "Pause"    | 0.0
  normal        | "Play"     | 1.0
  fast          | "Hurry"    | 4.0
}

// A border that's being drawn, and the map as it would be if the pen were lifted now.
pub data Draft { line: Stroke, preview: Atlas }

pub var draft: Draft? = none
pub var history = History<Policy>.new(max_steps: 100)
pub var policy = Lesson.one_border.policy()
pub var speed = Speed.normal
pub var world = World(Lesson.one_border.policy().law)

pub fn advance(seconds: F64) { @world.advance(@policy.law, seconds * @speed.factor) }

pub fn set_speed(chosen: Speed) { @speed = chosen }

pub fn take_back() { @history.undo(edit @policy) }

pub fn redo() { @history.redo(edit @policy) }

// ## Drawing a border

pub fn begin_border(at: Vec2) {
  @draft = Draft { line: stroke.through([at]), preview: @policy.atlas }
}

pub fn extend_border(to: Vec2) {
  if edit @draft is some(drawn) and drawn.line.reach(to) {
    drawn.preview = @policy.atlas.divided(drawn.line) catch _ { @policy.atlas }
  }
}

pub fn abandon_border() { @draft = none }

pub fn finish_border() {
  drawn = @draft.take() else return
  @history.change(edit @policy, it => it.draw_border(drawn.line)) catch refusal {
    toasts.show(explain(refusal))
  }
}

table explain(refusal: Refusal) -> Str {
  :too_short          => "Draw a longer line to make a border."
  :divides_no_towns   => "A border needs a town on each side."
  :too_many_countries => "The island has room for eight countries. Remove a border first."
}
