// The woods, mountains and farms between the roads. None of it ever changes.
import random
import shading { Rgb, Vec2, noise, srgb, vec2, white }
import ../map/island
import ../map/roads
import ../map/towns { Town }
import ./paints { dark_wood, stone }
import ./pen { Pen }
import ./shape { Shape, ink }

const needles: Rgb = srgb(0x3f7a4e)
const leaves: Rgb = srgb(0x7aa84c)
const autumn: Rgb = srgb(0xb9b94e)
const wheat: Rgb = srgb(0xecd27c)

const ranges = [vec2(118, 32), vec2(48, 80)]

pub type Kind = pine | oak | peak | field | sheep

// `variety` is from 0 to 1, and keeps neighbors from looking the same.
pub data Feature { kind: Kind, at: Vec2, variety: F32 }

// They're in order from north to south, so that nearer ones cover farther ones.
pub fn features() -> List<Feature> {
  var rng = random.new(5), found = List<Feature>()
  roadside = roadside_places()
  for _ in 0..5000 {
    at = vec2(F32(rng.float()), F32(rng.float())) * island.size + island.top_left
    if island.inland(at) < 1.8 { continue }
    room = roadside.map(place => (place - at + vec2(0, 1)).length()).min() else 0
    variety = F32(rng.float())
    kind = kind_at(at, room, variety) else continue
    if found.any(other => (other.at - at).length() < reach(kind) + reach(other.kind)) { continue }
    found.push(Feature { kind, at, variety })
  }

  found.sorted_by(feature => feature.at.y)
}

fn roadside_places() -> List<Vec2> {
  var places = List<Vec2>()
  for index, road in roads.all {
    for pace in 0..road.paces by 7 { places.push(roads.point(index, F32(pace))) }
  }

  places
}

table reach(kind: Kind) -> F32 {
  :pine          => 0.85
  :oak or :sheep => 1.05
  :peak          => 1.8
  :field         => 2.4
}

// `room` is the distance to the nearest road.
fn kind_at(at: Vec2, room: F32, variety: F32) -> Kind? {
  if room < 3 or Town.all.any(town => (town.at() - at).length() < 8.5) { return none }
  if ranges.any(range => (range - at).length() < 8) {
    return if room > 5 { :peak } else { none }
  }

  woodland = noise(at * 0.09 + 7)
  if Town.all.any(
    town => town.trade == :forest and (town.at() - at).length() < 11 + woodland * 10
  ) {
    return :pine
  }

  if woodland > 0.68 or variety < 0.012 { return :oak }
  if woodland < 0.3 and room > 4.5 and island.inland(at) > 4 { return :field }
  if noise(at * 0.16 + 31) > 0.8 { :sheep } else { none }
}

pub fn shapes() -> List<Shape> {
  var pen = Pen()
  for feature in features() {
    pen.start(feature.at, scale: 0.8 + feature.variety * 0.35)
    match feature.kind {
      :pine => pine(edit pen, needles * (0.8 + feature.variety * 0.6))
      :oak => oak(edit pen, leaves.mix(autumn, feature.variety.powi(3)))
      :peak => peak(edit pen, 4 + feature.variety * 2.5)
      :field => field(edit pen, if feature.variety < 0.6 { wheat } else { autumn.mix(wheat, 0.2) })
      :sheep => sheep(edit pen, if feature.variety < 0.5 { -1 } else { 1 })
    }
  }

  pen.shapes
}

fn pine(edit pen: Pen, color: Rgb) {
  pen.shadow(0.3, 2.2)
  pen.box(0, 0, 0.3, 0.6, dark_wood)
  pen.wedge(0, 0.5, 2.1, 1.7, color, top: 0.2)
  pen.wedge(0, 1.5, 1.5, 1.8, color * 1.25)
}

fn oak(edit pen: Pen, color: Rgb) {
  pen.shadow(0.3, 2.3)
  pen.box(0, 0, 0.3, 1, dark_wood)
  pen.oval(0, 1.7, 2.3, 2, color)
  pen.outline = 0
  pen.oval(-0.3, 2.05, 1.2, 0.9, color * 1.3)
}

fn peak(edit pen: Pen, height: F32) {
  pen.wedge(0, -0.8, height * 1.4, height, stone * 0.7)
  pen.outline = 0
  pen.wedge(-height * 0.17, -0.8, height * 1.06, height * 0.76, stone * 1.15)
  pen.wedge(0, height * 0.66 - 0.8, height * 0.476, height * 0.34, white)
}

fn field(edit pen: Pen, crop: Rgb) {
  pen.outline = 0
  for furrow in 0..7 {
    foot = vec2(F32(furrow) * 0.62 - 2.7, -0.6 - F32(furrow) * 0.14)
    pen.stick(foot, foot + vec2(1.7, 2.2), 0.62, if furrow % 2 == 0 { crop * 0.78 } else { crop })
  }
}

fn sheep(edit pen: Pen, side: F32) {
  pen.shadow(0, 1.4)
  pen.oval(0, 0.5, 1.15, 0.75, white)
  pen.disc(side * 0.6, 0.5, 0.16, ink)
}
