// What a reload keeps: the student's policy, and the challenges that have been met.
import json { Json }
import shading { vec2 }
import ./goals { Goal }
import ./map/atlas { Cut }
import ./map/policy { Policy }
import ./rules/customs { Club, Post, Tariff }
import ./rules/goods { Good, good_count }
import ./rules/units { Country, Percent, most_countries }

// `tariffs` has only the rates, as it did before there were bans.
pub data Saved is Json {
  uncut: Country,
  corners: List<(F32, F32)>,
  cuts: List<Cut>,
  usual_rate: Percent,
  rates: List<(Post, Percent)>,
  tariffs: [[Percent?; good_count]; most_countries] = [[none; good_count]; most_countries],
  bans: [[Bool; good_count]; most_countries] = [[false; good_count]; most_countries],
  club: Club,
  goals_met: List<Goal>,
} where cuts.all(cut => cut.start < cut.end <= corners.size)

pub fn of(policy: Policy, goals_met: Set<Goal>) -> Saved {
  var saved = Saved {
    uncut: policy.atlas.uncut,
    corners: policy.atlas.corners.map(corner => (corner.x, corner.y)),
    cuts: policy.atlas.cuts,
    usual_rate: policy.usual_rate,
    rates: policy.law.crossings.map(crossing => (crossing.post, crossing.rate)),
    club: policy.law.club,
    goals_met: Goal.all.filter(goal => goals_met.has(goal)),
  }

  for country in 0..most_countries {
    for good in Good.all {
      match policy.law.tariff(country, good) {
        :as_crossing => {}
        :rate(rate) => saved.tariffs[country][Int(good)] = rate
        :banned => saved.bans[country][Int(good)] = true
      }
    }
  }

  saved
}

// The towns and the customs houses are surveyed afresh, so what was saved can't break their rules.
pub fn Saved.policy(self) -> Policy {
  var policy = Policy.on(atlas.surveyed(@uncut, @corners.map(((x, y)) => vec2(x, y)), @cuts))
  policy.set_every_rate(@usual_rate)
  for (post, rate) in @rates { policy.set_rate(post, rate) }
  for country in policy.atlas.countries() {
    policy.set_member(country, @club.members[country])
    for good in Good.all { policy.set_tariff(country, good, @tariff(country, good)) }
  }

  policy.set_threshold(@club.threshold)
  policy
}

fn Saved.tariff(self, country: Country, good: Good) -> Tariff {
  if @bans[country][Int(good)] { return :banned }
  if @tariffs[country][Int(good)] is some(rate) { :rate(rate) } else { :as_crossing }
}
