// How the wagons move, queue for a road, and unload.
part of economy

// A wagon stays this many paces behind the one in front.
const following_distance = 18

fn Economy.move_wagons(edit self, law: Law, edit events: List<Event>) {
  claim before Wagon.roll(wagon, road, _) { road == (old @roads)[wagon.hop.road] }

  // Each wagon goes one pace, or else has waited one more tick.
  spec before = old @wagons
  claim @wagons.size == before.size and every k, was in before {
    (@wagons[k].paces, @wagons[k].waited) == (was.paces + 1, 0)
      or (@wagons[k].paces, @wagons[k].waited) == (was.paces, was.waited + 1)
  }

  // No wagon is left waiting for a road while a later one takes it.
  claim every k, early in before {
    every j, late in before {
      is_later = early.hop.lane() == late.hop.lane()
        and early.paces == 0
        and late.paces == 0
        and late.waited < early.waited
      if is_later and @wagons[k].paces == 0 { @wagons[j].paces == 0 }
    }
  }

  // Nor does any wait without cause: another is on its road, beside it or a little way ahead.
  // The 18 is spelled out, so that a longer `following_distance` fails the proof.
  claim every k, was in before {
    @wagons[k].paces > was.paces or any j, other in before {
      j != k and other.hop.lane() == was.hop.lane() and 0 <= other.paces - was.paces < 18
    }
  }

  for index in 0..@wagons.size {
    if @wagons.any(other => holds_up(other, @wagons[index])) {
      @wagons[index].waited += 1
      continue
    }

    edit wagon = @wagons[index]
    wagon.waited = 0
    if wagon.roll(@roads[wagon.hop.road], law) is some(seen) { events.push(:inspected(seen)) }
  }
}

// The other is just ahead on the same road, or has waited longer at the same place. This runs for
// every pair of wagons in every tick, so it compares the roads field by field. Building their lanes
// made settling about 5% slower on a map with hundreds of customs houses.
fn holds_up(other: Wagon, wagon: Wagon) -> Bool {
  other.hop.road == wagon.hop.road
    and other.hop.is_forward == wagon.hop.is_forward
    and (0 < other.paces - wagon.paces < following_distance
      or (other.paces == wagon.paces and other.waited > wagon.waited))
}

fn Economy.unload_wagons(edit self, law: Law, edit events: List<Event>) {
  for index in reverse 0..@wagons.size {
    wagon = @wagons[index]
    if wagon.paces < @roads[wagon.hop.road].paces { continue }
    if wagon.hop.to == wagon.buyer { events.push(:arrived(wagon)) }
    if not @wagons[index].reach_town(@roads, law) { continue }
    Wagon { item, buyer, .. } = @wagons.remove(index)
    if item.good == :table {
      events.push(:table_sold(buyer, item))
    } else {
      @shops[buyer].yard.push(item)
    }
  }
}
