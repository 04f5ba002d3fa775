// Where the words on the map go, so that none of them hides another.
import math { tau }
import shading { Vec2, direction, vec2 }
import ../art/customs_houses
import ../map/atlas { Atlas }
import ../map/island
import ../map/nations
import ../map/roads
import ../map/towns { Town }
import ../rules/customs { Post }
import ../rules/units { Country }

// A country's name is this much larger than a town's.
pub const country_size = 1.4

// The top of a town's name is this far below the town.
pub const town_name_drop = 3

// The room that a label takes on the map. `half` is half of its width and height.
pub data Patch { center: Vec2, half: Vec2 }

pub fn Patch.overlaps(self, other: Patch) -> Bool {
  (@center.y - other.center.y).abs() < @half.y + other.half.y
    and (@center.x - other.center.x).abs() < @half.x + other.half.x
}

pub fn Patch.holds(self, at: Vec2) -> Bool { @overlaps(Patch { center: at, half: Vec2.zero() }) }

// The size of the letters, in the map's units, when one of those covers this many pixels.
pub fn em_at(scale: F32) -> F32 { F32(1.8).clamp(7 / scale, 15 / scale) }

// This allows for the widest of the fonts that the page asks for.
fn half_of(letters: Size, em: F32) -> Vec2 { vec2(F32(letters) * 0.68 + 1, 1.35) * em / 2 }

pub fn town_patch(town: Town, em: F32) -> Patch {
  half = half_of(town.title.size, em)
  Patch { center: town.at() + vec2(0, town_name_drop + half.y), half }
}

// ## The countries' names

pub data CountryName { key country: Country, at: Vec2 }

pub fn CountryName.patch(self, em: F32) -> Patch {
  Patch { center: @at, half: half_of(nations.title(@country).size, em * country_size) }
}

// A name is tried at each point of a grid, and at each town, for a country that's too small for
// that.
const spacing = 2
const columns = 84
const rows = 59

expect vec2(columns, rows) * spacing == island.size

fn grid_point(index: Size) -> Vec2 {
  island.top_left + vec2(F32(index % columns), F32(index / columns)) * spacing
}

// `harm` is how bad it is for a name to cover a point of this kind.
table Ground | harm: Int {
  open       | 0
  road       | 2
  water      | 6
  town       | 12
}

const harm_abroad = 5

const grounds: List<Ground> = survey()

fn survey() -> List<Ground> {
  var found = List.filled_by(columns * rows, index => {
    if island.inland(grid_point(index)) < 1 { Ground.water } else { Ground.open }
  })

  for index, road in roads.all {
    for pace in 0..road.paces by 6 {
      verge = Patch { center: roads.point(index, F32(pace)) - vec2(0, 1), half: vec2(1.5, 2) }
      verge.each_point(point => if found[point] == :open { found[point] = :road })
    }
  }

  for town in Town.all {
    square = Patch { center: town.at() - vec2(0, 1.5), half: vec2(4, 3.5) }
    square.each_point(point => if found[point] != :water { found[point] = :town })
  }

  found
}

// Visits the grid's points that are nearest to some part of the patch.
fn Patch.each_point(self, visit: fn(Size)) {
  first = (@center - @half - island.top_left) / spacing + 0.5
  last = first + @half * 2 / spacing
  for row in first.y.to_int_clamped(0, rows - 1)..=last.y.to_int_clamped(0, rows - 1) {
    for column in first.x.to_int_clamped(0, columns - 1)..=last.x.to_int_clamped(0, columns - 1) {
      visit(row * columns + column)
    }
  }
}

// Each name goes where it covers least, as near as it can to the middle of its country's towns.
// The smallest countries have the least choice, so they go first.
pub fn country_names(atlas: Atlas, em: F32) -> List<CountryName> {
  holders: List<Country?> = List.filled_by(grounds.size, index => {
    if grounds[index] == :water { none } else { some(atlas.country_at(grid_point(index))) }
  })

  town_names = Town.all.map(town => town_patch(town, em))
  var names = List<CountryName>()
  for country in atlas.countries().sorted_by(country => holders.count(it => it == country)) {
    var places = atlas.towns_of(country).map(town => town.at()), middle = Vec2.zero()
    for at in places { middle += at / F32(places.size) }
    for index, holder in holders {
      if holder == country { places.push(grid_point(index)) }
    }

    best = places.map(at => CountryName { country, at }).min_by(name => {
      (patch, distance) = (name.patch(em), (name.at - middle).length().to_int_clamped(0, 999))
      (
        town_names.any(other => other.overlaps(patch)),
        names.any(other => other.patch(em).overlaps(patch)),
        harm_of(patch, country, holders) * 3 + distance,
      )
    })

    names.push(best else panic("every country has a town"))
  }

  names.sorted_by(name => name.country)
}

fn harm_of(patch: Patch, country: Country, holders: [Country?]) -> Int {
  var harm = 0
  patch.each_point(point => {
    harm += grounds[point].harm
    if holders[point] is some(holder) and holder != country { harm += harm_abroad }
  })

  harm
}

// ## The rates

// The label of the customs house at `post`, which is this many letters long.
pub data Sign { post: Post, letters: Size }

pub fn Sign.roof(self) -> Vec2 { customs_houses.booth_place(@post) - vec2(0, 3.2) }

// It stands on its customs house's roof, if there's room.
pub fn Sign.home(self, em: F32) -> Patch {
  half = half_of(@letters, em)
  Patch { center: @roof() - vec2(0, half.y), half }
}

// Where each sign goes. Those that can stay at home do, and then the rest find the nearest room.
pub fn sign_patches(signs: [Sign], names: [CountryName], em: F32) -> List<Patch> {
  var taken = Town.all.map(town => town_patch(town, em)) + names.map(name => name.patch(em))
  var patches = signs.map(sign => sign.home(em)), crowded = List<Size>()
  for index, patch in patches {
    if taken.any(other => other.overlaps(patch)) { crowded.push(index) } else { taken.push(patch) }
  }

  for sign in signs {
    taken.push(Patch { center: sign.roof() + vec2(0, 1.6), half: vec2(1.5, 1.5) })
  }

  for index in crowded {
    patches[index] = nearest_room(patches[index], taken)
    taken.push(patches[index])
  }

  patches
}

// Searches in ever wider rings. It only goes off the map once it has tried the whole of that.
fn nearest_room(home: Patch, taken: [Patch]) -> Patch {
  whole_map = Patch { center: island.center, half: island.size / 2 - home.half }
  var ring = 0, in_the_way: Patch? = none
  loop {
    ring += 1
    radius = F32(ring) * home.half.y
    for k in 0..ring * 4 {
      way = direction(tau * (F32(k) / F32(ring * 4) - 0.25))
      tried = Patch { ..home, center: home.center + way * radius }
      if radius < island.size.x and not whole_map.holds(tried.center) { continue }

      // Whatever was in the way of the last place is often in the way of this one.
      if in_the_way is some(other) and other.overlaps(tried) { continue }
      in_the_way = taken.first_where(other => other.overlaps(tried))
      if in_the_way is none { return tried }
    }
  }
}
