// Finds the parts of the drawn strokes that really are borders.
import shading { Vec2 }
import ./atlas { Atlas }
import ./island

// A short, straight piece of a border.
pub data Stretch { from: Vec2, to: Vec2 }

const longest_stretch = 2.6

// Most of an outline is at sea, or in a country that it didn't divide or that has united since.
pub fn of(atlas: Atlas) -> List<Stretch> {
  var found = List<Stretch>()
  for cut in atlas.cuts {
    outline = atlas.corners[cut.start..cut.end]
    for k, corner in outline {
      found.append(
        split(corner, outline[(k + 1) % outline.size]).filter(piece => piece.divides(atlas))
      )
    }
  }

  found
}

fn split(from: Vec2, to: Vec2) -> List<Stretch> {
  count = ((to - from).length() / longest_stretch).ceil().to_int_clamped(1, 1000)
  step = (to - from) / F32(count)
  List.filled_by(count, k => Stretch { from: from + step * F32(k), to: from + step * F32(k + 1) })
}

fn Stretch.divides(self, atlas: Atlas) -> Bool {
  middle = @from.mix(@to, 0.5)
  aside = (@to - @from).normalize_or_zero().perpendicular() * 0.02
  island.inland(middle) > -1
    and atlas.country_at(middle + aside) != atlas.country_at(middle - aside)
}
