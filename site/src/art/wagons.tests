import ../map/towns
import ../viewer

test "a wagon is shown going from the town that it left to the next one, with its horse in front" {
  world = viewer.first_world()
  expect world.economy.wagons.size > 20
  for wagon in world.economy.wagons {
    (from, to) = (towns.named(wagon.hop.from).at(), towns.named(wagon.hop.to).at())
    (cart, horse) = (pose(world, wagon), pose(world, wagon, ahead: paces_to_horse))
    along = (cart.at - from).dot(to - from) / (to - from).length_squared()
    expect (along - F32(wagon.paces) / F32(roads.all[wagon.hop.road].paces)).abs() < 0.07
    expect (horse.at - cart.at).dot(to - from) > 0
  }
}
