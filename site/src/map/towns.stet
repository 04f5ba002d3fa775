// The island's towns. The cheapest workshop of each trade is far from that of the next, so free
// trade crosses the whole island, and a border almost anywhere has a supply route to cut.
import shading { Vec2, vec2 }
import ../rules/units { Cents, TownId, town_count }
import ../rules/workshop { Trade, Workshop }

pub table Town | title: Str  | x: F32 | y: F32 | trade: Trade | wage: Cents {
  firwood      | "Firwood"   | 31     | 23     | :forest      | 900
  millrace     | "Millrace"  | 58     | 17     | :sawmill     | 2000
  norwick      | "Norwick"   | 85     | 21     | :market      | 0
  spindle      | "Spindle"   | 110    | 17     | :turnery     | 1900
  larchfell    | "Larchfell" | 134    | 26     | :forest      | 1600
  westhaven    | "Westhaven" | 19     | 47     | :market      | 0
  dovetail     | "Dovetail"  | 44     | 43     | :joinery     | 2700
  lathebury    | "Lathebury" | 71     | 44     | :turnery     | 2500
  sawley       | "Sawley"    | 101    | 40     | :sawmill     | 1900
  tenon        | "Tenon"     | 126    | 49     | :joinery     | 2200
  bobbin       | "Bobbin"    | 30     | 69     | :turnery     | 2300
  plankford    | "Plankford" | 57     | 66     | :sawmill     | 1100
  mortise      | "Mortise"   | 85     | 71     | :joinery     | 1900
  whittle      | "Whittle"   | 114    | 71     | :turnery     | 1300
  eastmart     | "Eastmart"  | 142    | 68     | :market      | 0
  oakham       | "Oakham"    | 40     | 91     | :forest      | 1500
  southgate    | "Southgate" | 67     | 91     | :market      | 0
  kerf         | "Kerf"      | 96     | 93     | :sawmill     | 2000
  yewdale      | "Yewdale"   | 125    | 91     | :forest      | 1700
}

expect Town.all.size == town_count

pub fn named(id: TownId) -> Town { Town.all[id] }

pub fn Town.at(self) -> Vec2 { vec2(@x, @y) }

pub fn workshops() -> [Workshop; town_count] {
  var shops = [Workshop { trade: :market, wage: 0 }; town_count]
  for id, town in Town.all { shops[id] = Workshop { trade: town.trade, wage: town.wage } }
  shops
}
