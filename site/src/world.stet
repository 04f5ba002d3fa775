// The island's trade as it runs in real time, with the slow changes that only show in the picture.
import shading { mix, saturate }
import ./map/roads
import ./map/towns
import ./rules/books { Books }
import ./rules/customs { Law }
import ./rules/economy { Economy }
import ./rules/goods { Good }
import ./rules/routes { Hop }
import ./rules/transport { meets_ban }
import ./rules/units { TownId, ticks_per_second, town_count }
import ./rules/wagon { Wagon }

const turn_per_tick = 0.2

// Every island draws the same shoppers.
const shoppers_seed = 1

// The island before any trade. Both the world on screen and the settled figures begin from this.
pub fn fresh_economy() -> Economy { Economy(roads.all, towns.workshops(), shoppers_seed) }

// `wear` is how busy each road has lately been, and `fortune` is the same for each town. Both go
// from 0 to 1. `spare` is the part of a tick that has passed since the last one, and `last_paces`
// has where each wagon was before that tick, by its id.
pub type World {
  pub readonly economy: Economy,
  pub readonly books: Books,
  pub readonly wear: List<F32>,
  pub readonly fortune: [F32; town_count] = [0; town_count],
  turns: [F64; town_count] = [0.0; town_count],
  last_paces: Map<Int, Size> = Map(),
  spare: F64 = 0.0,
}

// The world begins with some history, so that there are wagons and coins on the first screen. It
// has had a spell with this law's bans but no duty, and then a shorter one under the whole law.
pub fn World.new(law: Law) -> World {
  // No part of that history is free of the law's bans, or has any others.
  claim before Economy.tick(law: used) { closes_the_same_roads(used, law) }

  var world = World {
    economy: fresh_economy(),
    books: Books(),
    wear: List.filled(roads.all.size, F32(0)),
  }

  // The first minute or so only fills the shelves, which would be a false boom in the charts.
  duty_free = law.bans_alone()
  world.advance(duty_free, 80.0)
  world.books.forget_history()
  world.advance(duty_free, 20.0)
  world.advance(law, 30.0)
  world
}

spec fn closes_the_same_roads(a: Law, b: Law) -> Bool {
  every hop: Hop {
    every good: Good { meets_ban(hop, a, good) == meets_ban(hop, b, good) }
  }
}

pub fn World.advance(edit self, law: Law, seconds: F64) {
  claim before Economy.tick(law: used) { used == law }

  @books.close_missing_tills(law)
  @spare += seconds * F64(ticks_per_second)
  while @spare >= 1.0 {
    @spare -= 1.0
    @last_paces = Map.of(@economy.wagons, wagon => (wagon.id, wagon.paces))
    events = @economy.tick(law)
    @books.record(events, @economy.now)
    @weather()
  }
}

fn World.weather(edit self) {
  for index, road in roads.all {
    crowding = F32(@economy.wagons.count(wagon => wagon.hop.road == index)) * 18 / F32(road.paces)
    @wear[index] = mix(@wear[index], saturate(crowding), 0.01)
  }

  for town in 0..town_count {
    @turns[town] += @fortune[town] * turn_per_tick
    @fortune[town] = mix(@fortune[town], @business(town), 0.015)
  }
}

fn World.business(self, town: TownId) -> F32 {
  shop = @economy.shops[town]
  if shop.trade != :market { return saturate(F32(shop.sales.size) / 20) }
  saturate(F32(@books.recent.count(entry => entry.event is :table_sold(at, _) and at == town)) / 10)
}

// A wagon as it is now, or as it was at its buyer's door if it has lately arrived.
pub fn World.latest_of(self, id: Int) -> Wagon? { @economy.find_wagon(id) else @books.arrival(id) }

// How far a town's machinery has gone round. It runs faster as the town does better.
pub fn World.turn(self, town: TownId) -> F32 {
  F32(@turns[town] + @spare * @fortune[town] * turn_per_tick)
}

pub fn World.time(self) -> F32 { @seconds_since(0) }

pub fn World.seconds_since(self, tick: Int) -> F32 {
  F32((F64(@economy.now - tick) + @spare) / F64(ticks_per_second))
}

// How far along its hop a wagon is shown. It glides through the pace that it took in the last tick.
pub fn World.progress(self, wagon: Wagon) -> F32 {
  before = min(@last_paces.get(wagon.id) else 0, wagon.paces)
  mix(F32(before), F32(wagon.paces), F32(@spare))
}
