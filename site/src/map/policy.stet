// All that the student decides: the borders, the duty at each crossing, the tariffs and the club.
import ../rules/customs { Club, Crossing, Law, Post, Tariff, Tariffs, no_tariffs }
import ../rules/goods { Good, Item }
import ../rules/routes { Hop, leads }
import ../rules/transport
import ../rules/units { Country, Owners, Percent, TownId, most_countries, town_count }
import ./atlas { Atlas }
import ./roads
import ./stroke { Stroke }

part policy_proofs

// A new crossing charges `usual_rate` until it's given its own.
pub type Policy {
  pub readonly atlas: Atlas,
  pub readonly law: Law,
  pub readonly usual_rate: Percent = 25,
}
  claim @law.owners == @atlas.owners

  // There's one customs house wherever the country changes along a road, and none anywhere else.
  claim every crossing in @law.crossings { stands_on_border(crossing, @atlas) }
  claim every road in 0..roads.all.size { is_guarded(road, @law.crossings, @atlas) }
  claim are_in_order(@law.crossings)

  // Only a slider changes a rate.
  claim every method except [set_rate, set_every_rate] {
    @usual_rate == (old self).usual_rate
      and every crossing in @law.crossings { (old self).gives_rate_of(crossing) }
  }

  // A name that's free is outside the club, so no country is born a member.
  claim every country: Country {
    if @law.club.members[country] { @law.owners.has(country) }
  }

  // Nothing but the student's own choice admits a country, or moves the threshold.
  claim every method except [set_member] {
    every country: Country {
      if @law.club.members[country] { (old self).law.club.members[country] }
    }
  }
  claim every method except [set_threshold] { @law.club.threshold == (old self).law.club.threshold }

  // Nor does anything else expel a country that's still on the map.
  claim every method except [set_member] {
    every country: Country {
      if (old self).law.club.members[country] and @law.owners.has(country) {
        @law.club.members[country]
      }
    }
  }

  // A name that's free has no tariffs to leave to the next country that takes it.
  claim every country: Country {
    @law.owners.has(country) or @law.tariffs[country] == no_tariffs
  }

  // Nothing but the student's own choice changes the tariffs of a country that stays on the map.
  claim every method except [set_tariff] {
    every country: Country {
      if (old self).law.owners.has(country) and @law.owners.has(country) {
        @law.tariffs[country] == (old self).law.tariffs[country]
      }
    }
  }

pub fn Policy.new() -> Policy {
  whole = Atlas()
  Policy { law: Law { owners: whole.owners, crossings: [], club: Club {} }, atlas: whole }
}

pub fn Policy.on(take map: Atlas) -> Policy {
  var policy = Policy()
  policy.adopt(map)
  policy
}

pub fn Policy.draw_border(edit self, line: Stroke) {
  claim if fails { identical(self, old self) }

  // A town that changes hands goes to a new country, so no stroke can draw one into the club.
  claim every town: TownId {
    @law.owners[town] == old @law.owners[town] or not (old @law.owners).has(@law.owners[town])
  }

  // Both sides of a split keep their tariffs.
  claim every town: TownId {
    @law.tariffs[@law.owners[town]] == (old @law).tariffs[old @law.owners[town]]
  }

  @adopt(@atlas.divided(line))
}

pub fn Policy.remove_border(edit self, a: Country, b: Country) {
  // The towns of both countries go with the one that had more, and no other town moves.
  spec was = old @law
  spec kept = if was.owners.count(it => it == a) >= was.owners.count(it => it == b) { a } else { b }
  claim every town: TownId {
    @law.owners[town]
      == if was.owners[town] == a or was.owners[town] == b { kept } else { was.owners[town] }
  }

  // Whatever the countries are called, no town enters or leaves the club except to follow that one.
  claim every town: TownId {
    @law.club.members[@law.owners[town]] == was.club.members[was.owners[town]]
      or (was.owners[town] != kept
        and @law.club.members[@law.owners[town]] == was.club.members[kept])
  }

  claim if was.owners.has(kept) { @law.tariffs[kept] == was.tariffs[kept] }

  @adopt(@atlas.united(a, b))
}

pub fn Policy.crossing_at(self, post: Post) -> Crossing? {
  @law.crossings.first_where(crossing => crossing.post == post)
}

pub fn Policy.set_rate(edit self, post: Post, rate: Percent) {
  claim @usual_rate == old @usual_rate
  claim @law.crossings
    == (old @law.crossings).map(c => if c.post == post { Crossing { ..c, rate } } else { c })

  for edit crossing in @law.crossings {
    if crossing.post == post { crossing.rate = rate }
  }
}

pub fn Policy.set_every_rate(edit self, rate: Percent) {
  claim @usual_rate == rate
  claim @law.crossings == (old @law.crossings).map(c => Crossing { ..c, rate })

  @usual_rate = rate
  for edit crossing in @law.crossings { crossing.rate = rate }
}

pub fn Policy.set_tariff(edit self, country: Country, good: Good, tariff: Tariff) {
  require @law.owners.has(country)
  claim every other: Country {
    every kind: Good {
      @law.tariff(other, kind)
        == if other == country and kind == good { tariff } else { (old @law).tariff(other, kind) }
    }
  }

  @law.tariffs[country][Int(good)] = tariff
}

pub fn Policy.set_member(edit self, country: Country, is_member: Bool) {
  require @law.owners.has(country)
  claim every other: Country {
    @law.club.members[other]
      == if other == country { is_member } else { old @law.club.members[other] }
  }

  @law.club.members[country] = is_member
}

pub fn Policy.set_threshold(edit self, threshold: Percent) {
  claim @law.club.threshold == threshold

  @law.club.threshold = threshold
}

// A country that's gone leaves the club, so that the next one to take its name begins outside.
fn Policy.adopt(edit self, take redrawn: Atlas) {
  claim @law.owners == redrawn.owners
  claim every country: Country {
    inherits(old @law, redrawn.owners, country, @law.tariffs[country])
  }

  var crossings = List<Crossing>()
  for road in 0..roads.all.size { crossings.append(@crossings_on(road, redrawn)) }
  for country in 0..most_countries {
    if not redrawn.owners.has(country) { @law.club.members[country] = false }
  }

  tariffs = inherited_tariffs(@law, redrawn.owners)
  @law = Law { owners: redrawn.owners, crossings, club: @law.club, tariffs }
  @atlas = redrawn
}

// A country keeps its tariffs for as long as its name, and a new one has those of the one it left.
fn inherited_tariffs(law: Law, owners: Owners) -> [Tariffs; most_countries] {
  claim every country: Country { inherits(law, owners, country, result[country]) }

  var tariffs = [no_tariffs; most_countries]
  for town, country in owners {
    invariant every name: Country { inherits(law, owners[..town], name, tariffs[name]) }

    tariffs[country] = law.tariffs[if law.owners.has(country) { country } else { law.owners[town] }]
  }

  tariffs
}

// Walks a road, and puts a customs house wherever the country changes.
fn Policy.crossings_on(self, road: Size, redrawn: Atlas) -> List<Crossing> {
  claim every crossing in result {
    crossing.post.road == road and stands_on_border(crossing, redrawn)
  }

  claim is_guarded(road, result, redrawn) and are_in_order(result)
  claim every crossing in result { @gives_rate_of(crossing) }

  ends = roads.all[road]
  var crossings = List<Crossing>(), before = redrawn.owners[ends.from]
  for pace in 0..ends.paces {
    is_last = pace + 1 == ends.paces
    after = if is_last {
      redrawn.owners[ends.to]
    } else {
      redrawn.country_at(roads.point(road, F32(pace + 1)))
    }

    if after == before { continue }
    post = Post { road, pace }
    crossings.push(Crossing {
      post,
      before,
      after,
      rate: @crossing_at(post)?.rate else @usual_rate,
    })

    before = after
  }

  crossings
}

// ## What the claims mean

// The country that a wagon is in when it's this many paces from the road's start.
spec fn country_along(atlas: Atlas, road: Size, paces: Size) -> Country {
  if paces == 0 { return atlas.owners[roads.all[road].from] }
  if paces == roads.all[road].paces { return atlas.owners[roads.all[road].to] }
  atlas.country_at(roads.point(road, F32(paces)))
}

spec fn stands_on_border(crossing: Crossing, atlas: Atlas) -> Bool {
  Post { road, pace } = crossing.post
  road < roads.all.size
    and pace < roads.all[road].paces
    and crossing.before == country_along(atlas, road, pace)
    and crossing.after == country_along(atlas, road, pace + 1)
    and crossing.before != crossing.after
}

spec fn is_guarded(road: Size, crossings: [Crossing], atlas: Atlas) -> Bool {
  every pace in 0..roads.all[road].paces {
    country_along(atlas, road, pace) == country_along(atlas, road, pace + 1)
      or any crossing in crossings { crossing.post == Post { road, pace } }
  }
}

spec fn are_in_order(crossings: [Crossing]) -> Bool {
  every later in 0..crossings.size {
    every earlier in 0..later {
      (a, b) = (crossings[earlier].post, crossings[later].post)
      a.road < b.road or (a.road == b.road and a.pace < b.pace)
    }
  }
}

// A customs house that stays where it was keeps its rate, and a new one charges the usual rate.
spec fn Policy.gives_rate_of(self, crossing: Crossing) -> Bool {
  if @law.crossings.all(was => was.post != crossing.post) { return crossing.rate == @usual_rate }
  every was in @law.crossings {
    if was.post == crossing.post { crossing.rate == was.rate }
  }
}

// Whether these are the right tariffs for a country, once the towns have these owners.
spec fn inherits(law: Law, owners: [Country], country: Country, tariffs: Tariffs) -> Bool {
  if not owners.has(country) { return tariffs == no_tariffs }
  if law.owners.has(country) { return tariffs == law.tariffs[country] }
  any town in 0..min(owners.size, town_count) {
    owners[town] == country and tariffs == law.tariffs[law.owners[town]]
  }
}
