// What the student has picked for a closer look.
import ../selection { Selection }
import ./clock
import ./decisions

// This outlasts a country or a customs house that goes, so that Undo can bring its card back.
pub var selected: Selection? = none

// What the panel has a card for, and the map points at.
pub live shown = @selected?.under(decisions.policy)

// This changes even when what's picked is already selected, and not when a wagon's papers do.
pub var pick_count = 0

pub live marked_route = @selected?.route(clock.report.economy, decisions.policy.law) else []

pub fn select(take choice: Selection?) {
  @selected = choice
  @pick_count += 1
}

// Keeps the selected wagon's papers up to date.
pub fn follow_wagon() {
  if @selected is some(:wagon(seen)) and clock.world.latest_of(seen.id) is some(wagon) {
    if wagon.item != seen.item { @selected = :wagon(wagon) }
  }
}
