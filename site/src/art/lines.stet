// The lines on the map.
import ../map/borders { Stretch }
import ./paints { plaster }
import ./pen { Pen }
import ./shape { ink }

pub fn border(edit pen: Pen, stretches: [Stretch]) {
  for piece in stretches { pen.line(piece.from, piece.to, 0.8, ink) }
  for piece in stretches {
    pen.line(piece.from, piece.from.mix(piece.to, 0.4), 0.36, plaster)
  }
}
