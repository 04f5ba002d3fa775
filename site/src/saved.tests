import ./map/lessons { Lesson }
import ./map/scribbles
import ./rules/customs { no_tariffs }
import ./rules/units { TownId }

type Change =
  | draw([(u8, u8); 4])
  | unite(TownId, TownId)
  | join(TownId)
  | set_rate(u8, Percent)
  | set_every_rate(Percent)
  | set_threshold(Percent)
  | set_tariff(TownId, Good, Tariff)

test "any policy that a student can make comes back just as it was" (
  start: Lesson,
  changes: [Change; 6],
) {
  set_time_limit(120s)
  var made = start.policy()
  for change in changes {
    law = copy made.law
    match change {
      :draw(corners) => made.draw_border(scribbles.line(corners)) catch _ { continue }
      :unite(a, b) => made.remove_border(law.owners[a], law.owners[b])
      :join(town) => made.set_member(law.owners[town], true)
      :set_rate(k, rate) => if law.crossings.get(k) is some(it) { made.set_rate(it.post, rate) }
      :set_every_rate(rate) => made.set_every_rate(rate)
      :set_threshold(threshold) => made.set_threshold(threshold)
      :set_tariff(town, good, tariff) => made.set_tariff(law.owners[town], good, tariff)
    }
  }

  expect json.decode<Saved>(json.encode(of(made, Set()))).policy() == made
}

test "a save whose cut has no outline can't be read" {
  text = json.encode(of(Lesson.one_border.policy(), Set()))
  expect json.try_decode<Saved>(text) is not none
  expect json.try_decode<Saved>(text.replace(`"end":`, `"end":9`)) is none
}

test "a map that was saved before there were tariffs opens with none" {
  text = """
    \{"uncut":0,"corners":[[78,14],[92,14],[92,28],[78,28]],
    "cuts":[\{"start":0,"end":4,"is_ring":true,"inside":[1,1,2,3,4,5,6,7],"outside":[0,1,2,3,4,5,6,7]}],
    "usual_rate":40,"rates":[],
    "club":\{"members":[false,true,false,false,false,false,false,false],"threshold":70},
    "goals_met":["duty_free"]}
    """
  opened = json.decode<Saved>(text).policy()
  expect opened.atlas.towns_of(1) == [:norwick] and opened.law.club.members[1]
  expect opened.law.crossings.map(crossing => crossing.rate) == [40; 4]
  expect opened.law.tariffs.all(tariffs => tariffs == no_tariffs)
}

test "a map that was saved before there were bans opens with its tariffs, and no ban" {
  text = """
    \{"uncut":0,"corners":[[78,14],[92,14],[92,28],[78,28]],
    "cuts":[\{"start":0,"end":4,"is_ring":true,"inside":[1,1,2,3,4,5,6,7],"outside":[0,1,2,3,4,5,6,7]}],
    "usual_rate":40,"rates":[],
    "tariffs":[[null,null,null,null],[0,null,100,35],[null,null,null,null],[null,null,null,null],
    [null,null,null,null],[null,null,null,null],[null,null,null,null],[null,null,null,null]],
    "club":\{"members":[false,false,false,false,false,false,false,false],"threshold":60},
    "goals_met":[]}
    """
  expect json.decode<Saved>(text).policy().law.tariffs[..2]
    == [no_tariffs, [:rate(0), :as_crossing, :rate(100), :rate(35)]]
}

test "a ban comes back, beside its country's rates" {
  var made = Lesson.one_border.policy()
  made.set_tariff(1, :boards, :banned)
  made.set_tariff(1, :legs, :rate(0))
  expect json.decode<Saved>(json.encode(of(made, Set()))).policy().law.tariffs[..2]
    == [no_tariffs, [:as_crossing, :banned, :rate(0), :as_crossing]]
}
