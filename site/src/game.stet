// The page's state: the world, the student's policy, and how fast time runs.
import ./map/lessons { Lesson }
import ./world { World }

pub table Speed | title: Str | factor: F64 {
  paused        | "Pause"    | 0.0
  normal        | "Play"     | 1.0
  fast          | "Hurry"    | 4.0
}

pub var policy = Lesson.one_border.policy()
pub var speed = Speed.normal
pub var world = World(Lesson.one_border.policy().law)

pub fn advance(seconds: F64) { @world.advance(@policy.law, seconds * @speed.factor) }

pub fn set_speed(chosen: Speed) { @speed = chosen }
