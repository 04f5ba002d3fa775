// These look in the picture for each kind of thing that the viewer watches.
import shading { vec2 }
import test_tabs { open_tab }
import ./art/boats
import ./art/customs_houses
import ./art/scenery
import ./art/wagons
import ./map/borders
import ./map/nations { Nation }
import ./map/roads
import ./map/towns { Town }
import ./rules/wagon { Wagon }
import ./world { World }
import ./viewer { is_painted, tint_at }
import ./map/lessons

with test_tabs

test "the first screen has two countries in a blue sea, where a boat sails" {
  set_time_limit(12m)
  tab = viewer.open()
  expect tint_at(tab, 62, 30) == :green
  expect tint_at(tab, 110, 60) == :red
  expect tint_at(tab, 4, 4) == :blue
  expect is_painted(tab, boats.place_of(2, viewer.first_world().time()) - vec2(0, 1.6), 0xfff6e0)
}

test "a dark line follows the border, and pines stand in the red country" {
  set_time_limit(12m)
  tab = viewer.open()
  piece = borders.of(lessons.Lesson.one_border.policy().atlas)[1]
  expect is_painted(tab, piece.from.mix(piece.to, 0.7), 0x33261f)

  pines = scenery.features().filter(feature => feature.kind == :pine and feature.at.x > 110)
  for pine in pines[20..23] { expect tint_at(tab, pine.at.x, pine.at.y - 1.8) == :green }
}

// The wagons that are on the open road, with nothing in front of them.
fn in_plain_view(world: World) -> List<Wagon> {
  world.economy.wagons.filter(wagon => {
    at = wagons.pose(world, wagon).at
    Town.all.all(town => (town.at() - at).length() > 9)
      and viewer.first_law().crossings.all(c => (roads.place_of(c.post) - at).length() > 7)
      and world.economy.wagons.count(other => (wagons.pose(world, other).at - at).length() < 5) == 1
  })
}

fn mixed_tables(world: World) -> List<Wagon> {
  in_plain_view(world).filter(wagon => {
    shares = wagon.item.shares(viewer.first_law().owners)
    wagon.item.good == :table and min(shares[0], shares[1]) * 4 > wagon.item.value
  })
}

test "a table that both countries worked on is green at one end and red at the other" {
  set_time_limit(12m)
  var ahead = viewer.first_world(), time = 0s
  while mixed_tables(ahead).is_empty() {
    ahead.advance(viewer.first_law(), 1.0)
    time += 1s
  }

  tab = viewer.open()
  world = viewer.play_for(tab, time, viewer.first_law())
  mixed = mixed_tables(world)
  expect not mixed.is_empty()
  for wagon in mixed {
    top = wagons.pose(world, wagon).at - vec2(0, 3.2 * wagons.size)
    expect is_painted(tab, top - vec2(1.2, 0), Nation.verdany.flag)
    expect is_painted(tab, top + vec2(1.2, 0), Nation.rubria.flag)
  }
}

test "each town's roof has its country's color, and only a busy workshop's windows are lit" {
  set_time_limit(12m)
  (tab, law) = (viewer.open(), viewer.first_law())
  for town in Town.all.filter(town => town.trade != :turnery) {
    expect is_painted(tab, town.at() - vec2(0, 2.6), Nation.all[law.owners[Int(town)]].flag)
  }

  // A turnery's sails sweep over its roof, so this looks for its door.
  expect is_painted(tab, Town.whittle.at() + vec2(-0.6, 0.3), 0x6b4630)

  fortune = viewer.first_world().fortune
  expect fortune[Int(Town.plankford)] > 0.5 and fortune[Int(Town.yewdale)] < 0.14
  expect is_painted(tab, Town.plankford.at() + vec2(1.8, -0.45), 0xffcf33)
  expect is_painted(tab, Town.yewdale.at() + vec2(0.9, -0.3), 0x454b5c)
}

test "a thriving town has cottages, and a quiet one has only its unsold stock" {
  set_time_limit(12m)
  tab = viewer.open()
  thatch = vec2(-6.2, -4.8)
  expect is_painted(tab, Town.firwood.at() + thatch, 0xc9a266)
  expect not is_painted(tab, Town.yewdale.at() + thatch, 0xc9a266)

  front = F32(min(viewer.first_world().economy.shops[Int(Town.yewdale)].shelf.size, 4) - 1)
  expect is_painted(
    tab,
    Town.yewdale.at() + vec2(4.3 - front * 0.3, front * 0.6),
    Nation.rubria.flag,
  )
}

test "a busy road is wide, and an unused one is only a track" {
  set_time_limit(12m)
  (tab, world) = (viewer.open(), viewer.first_world())
  (busy, unused) = (0, 29)
  expect world.wear[busy] > 0.3 and world.wear[unused] < 0.05
  expect is_painted(tab, roads.point(busy, 50) + vec2(0, 0.9), 0xfdf3d6)
  expect not is_painted(tab, roads.point(unused, 30) + vec2(0.9, 0), 0xfdf3d6)
}

test "each crossing has a booth, and there's a heap of coins only where duty has been paid" {
  set_time_limit(12m)
  (tab, books) = (viewer.open(), viewer.first_world().books)
  posts = viewer.first_law().crossings.map(crossing => crossing.post)
  for post in posts {
    expect is_painted(tab, customs_houses.booth_place(post) + vec2(0.3, -2.5), 0x3d4458)
  }

  by_takings = posts.sorted_by(post => books.till(post).cents)
  (poorest, richest) = (by_takings[0], by_takings[posts.size - 1])
  expect books.till(poorest).cents == 0
  expect viewer.is_gold(tab, customs_houses.heap_place(richest) - vec2(0, 1))
  expect not viewer.is_gold(tab, customs_houses.heap_place(poorest) - vec2(0, 0.3))
}

test "a browser that has no GPU is told so" {
  expect open_tab("/").is_visible("This page needs WebGPU.")
}
