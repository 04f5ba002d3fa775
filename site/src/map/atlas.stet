// Which country each place is in, after all the borders that have been drawn and removed.
import json { Json }
import shading { Vec2 }
import ../rules/units { Country, Owners, most_countries, town_count }
import ./island
import ./stroke { Stroke }
import ./towns { Town }

// A stroke that begins or ends in a country has to have this many points on its land to divide it,
// so that a hand which overshoots into a neighbor leaves that one whole.
const least_points_to_divide = 4

// What each country becomes.
type Renaming = [Country; most_countries]

const unchanged: Renaming = [0, 1, 2, 3, 4, 5, 6, 7]

// One stroke's outline, which is corners[start..end], and its effect on the land to each side.
pub data Cut is Json { start: u32, end: u32, is_ring: Bool, inside: Renaming, outside: Renaming }

// A ring holds whatever it goes round, however many times. Any other outline changes sides wherever
// it's crossed, which gives an answer even for a scribble that crosses itself.
fn Cut.encloses(self, corners: [Vec2], at: Vec2) -> Bool {
  turns = stroke.winding(corners, @start, @end, at)
  if @is_ring { turns != 0 } else { turns % 2 != 0 }
}

// What this cut makes of a place that was in this country.
fn Cut.rename(self, country: Country, corners: [Vec2], at: Vec2) -> Country {
  if @encloses(corners, at) { @inside[country] } else { @outside[country] }
}

pub type Refusal = too_short | divides_no_towns | too_many_countries

// `uncut` is the country that the whole island is in before the first cut.
pub type Atlas {
  pub readonly uncut: Country = 0,
  pub readonly corners: List<Vec2> = [],
  pub readonly cuts: List<Cut> = [],
  pub readonly owners: Owners = [0; town_count],
}

pub fn Atlas.new() -> Atlas { Atlas {} }

// The shader that colors the map calls this too.
pub fn country_among(uncut: Country, cuts: [Cut], corners: [Vec2], at: Vec2) -> Country {
  var country = uncut
  for cut in cuts { country = cut.rename(country, corners, at) }
  country
}

pub fn Atlas.country_at(self, at: Vec2) -> Country { country_among(@uncut, @cuts, @corners, at) }

pub fn Atlas.countries(self) -> List<Country> { unchanged.filter(country => @owners.has(country)) }

pub fn Atlas.towns_of(self, country: Country) -> List<Town> {
  Town.all.filter(town => @owners[Int(town)] == country)
}

// Splits each country that the stroke runs through, if it has towns on both sides. The side that
// has fewer towns becomes a new country.
pub fn Atlas.divided(self, line: Stroke) -> Atlas {
  claim if succeeds {
    every town in 0..town_count { @is_same_or_new(@owners[town], result.owners[town]) }
  }

  // No new country has towns from two of the old ones.
  claim if succeeds {
    every a in 0..town_count {
      every b in 0..town_count {
        result.owners[a] != result.owners[b] or @owners[a] == @owners[b]
      }
    }
  }

  outline = line.outline() else fail Refusal.too_short
  corners = @corners + outline
  var cut = Cut {
    start: u32(@corners.size),
    end: u32(corners.size),
    is_ring: line.is_ring(),
    inside: unchanged,
    outside: unchanged,
  }

  var unused = unchanged.filter(country => not @owners.has(country)).reversed()
  for country in @countries() {
    invariant every name in unused { not @owners.has(name) }
    invariant every was: Country {
      @is_same_or_new(was, cut.inside[was]) and @is_same_or_new(was, cut.outside[was])
    }

    invariant every later in 0..unused.size {
      every earlier in 0..later { unused[earlier] != unused[later] }
    }

    invariant every was: Country {
      if @owners.has(was) {
        every name in unused { not cut.makes(was, name) }
      }
    }

    invariant every a: Country {
      every b: Country {
        if a != b and @owners.has(a) and @owners.has(b) {
          not cut.makes(a, cut.inside[b]) and not cut.makes(a, cut.outside[b])
        }
      }
    }

    own = @towns_of(country)
    within = own.count(town => cut.encloses(corners, town.at()))
    if within == 0 or within == own.size or not @is_crossed(country, line) { continue }
    edit smaller = if within * 2 <= own.size { cut.inside } else { cut.outside }
    smaller[country] = unused.pop() else fail Refusal.too_many_countries
  }

  if cut.inside == cut.outside { fail Refusal.divides_no_towns }
  var owners = @owners
  for id, town in Town.all {
    invariant every done in 0..id { cut.makes(@owners[done], owners[done]) }

    owners[id] = cut.rename(@owners[id], corners, town.at())
  }

  prove every town in 0..town_count {
    @owners.has(@owners[town]) and cut.makes(@owners[town], owners[town])
  }

  Atlas { ..self, corners, cuts: @cuts + [cut], owners }
}

spec fn Cut.makes(self, was: Country, now: Country) -> Bool {
  @inside[was] == now or @outside[was] == now
}

spec fn Atlas.is_same_or_new(self, was: Country, now: Country) -> Bool {
  now == was or not @owners.has(now)
}

fn Atlas.is_crossed(self, country: Country, line: Stroke) -> Bool {
  within = line.points.filter(at => not island.is_at_sea(at) and @country_at(at) == country)
  if within.is_empty() { return false }
  goes_through = within.first() != line.points.first() and within.last() != line.points.last()
  goes_through or within.count(at => island.inland(at) > 0) >= least_points_to_divide
}

// Removes the border between two countries. The one that has more towns keeps its name.
pub fn Atlas.united(self, a: Country, b: Country) -> Atlas {
  is_a_larger = @owners.count(owner => owner == a) >= @owners.count(owner => owner == b)
  (kept, lost) = if is_a_larger { (a, b) } else { (b, a) }
  var merging = unchanged, union = self
  merging[lost] = kept
  union.rename_land(merging)
  for edit owner in union.owners { owner = merging[owner] }
  union.forget_idle_cuts()
  union
}

fn Atlas.rename_land(edit self, names: Renaming) {
  if edit @cuts.last() is some(cut) {
    for edit country in cut.inside { country = names[country] }
    for edit country in cut.outside { country = names[country] }
  } else {
    @uncut = names[@uncut]
  }
}

// Every cut slows the drawing of the next, so the newest go once they divide nothing.
fn Atlas.forget_idle_cuts(edit self) {
  while @cuts.last() is some(cut) and cut.inside == cut.outside {
    @corners.truncate(cut.start)
    _ = @cuts.pop()
    @rename_land(cut.inside)
  }
}

// The atlas that these cuts make.
pub fn surveyed(uncut: Country, take corners: List<Vec2>, take cuts: List<Cut>) -> Atlas {
  var owners: Owners = [0; town_count]
  for id, town in Town.all { owners[id] = country_among(uncut, cuts, corners, town.at()) }
  Atlas { uncut, corners, cuts, owners }
}
