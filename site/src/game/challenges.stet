// The challenges that the student has met.
import widgets/toasts
import ../goals { Goal }
import ./clock
import ./decisions
import ./saving

pub var met = Set.of(saving.load().goals_met)

pub fn tick_those_met() {
  for goal in Goal.all {
    if @met.has(goal) or not goal.is_met(clock.world, decisions.policy.law) { continue }
    @met.add(goal)
    toasts.show("Done: {goal.title}.", kind: :success)
  }
}
