// The lines on the map: roads and borders.
import shading { Rgb, Vec2, mix, srgb }
import ../map/borders { Stretch }
import ../map/roads
import ./paints { plaster }
import ./pen { Pen }
import ./shape { ink }

pub const paving: Rgb = srgb(0xfdf3d6)
pub const verge: Rgb = srgb(0x9c7b52)
const red_ink: Rgb = srgb(0xb3122a)
const pieces_per_road = 9

// A road widens with its traffic, and dwindles to a track when the trade goes elsewhere. The verges
// all go down first, so that roads merge where they meet.
pub fn all_roads(edit pen: Pen, wear: [F32]) {
  widths = wear.map(worn => mix(0.1, 4.2, worn.pow(0.65)))
  for index, width in widths { along_road(edit pen, index, width + 0.3, verge) }
  for index, width in widths { along_road(edit pen, index, width, paving) }
}

pub fn along_road(edit pen: Pen, index: Size, width: F32, color: Rgb) {
  step = F32(roads.all[index].paces) / pieces_per_road
  for k in 0..pieces_per_road {
    pen.line(roads.point(index, F32(k) * step), roads.point(index, F32(k + 1) * step), width, color)
  }
}

pub fn border(edit pen: Pen, stretches: [Stretch]) {
  for piece in stretches { pen.line(piece.from, piece.to, 0.8, ink) }
  for piece in stretches {
    pen.line(piece.from, piece.from.mix(piece.to, 0.4), 0.36, plaster)
  }
}

// The stroke that's under the pen.
pub fn draft(edit pen: Pen, points: [Vec2]) {
  for k in 1..points.size { pen.line(points[k - 1], points[k], 1.5, plaster) }
  for k in 1..points.size { pen.line(points[k - 1], points[k], 0.9, red_ink) }
}
