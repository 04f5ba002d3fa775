// The world on screen, and how fast its time runs.
import ../world { World }
import ./decisions

pub table Speed | title: Str | factor: F64 {
  paused        | "Pause"    | 0.0
  normal        | "Play"     | 1.0
  fast          | "Hurry"    | 4.0
}

pub var speed = Speed.normal
pub var world = World(decisions.policy.law)

// The panel reads this copy of the world, so that its numbers hold still long enough to be read.
pub var report = @world

pub fn set_speed(chosen: Speed) { @speed = chosen }

// Runs the world for this much real time.
pub fn advance(seconds: F64) {
  @world.advance(decisions.policy.law, seconds * @speed.factor)
}

pub fn update_report() { @report = @world }
