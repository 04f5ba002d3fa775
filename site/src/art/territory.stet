// A picture of who holds what, which the ground is tinted by. It's only drawn when a border moves.
import gpu
import graphics { Sampler, Texture }
import shading { Camera2d, Quad, Vec2, black, saturate, transparent }
import ../map/atlas { Atlas }
import ../map/borders { Stretch }
import ../map/island
import ../map/nations

// How far into a country the band of strong color along its border reaches.
const band_width = 5

// Its color is the country's, and its alpha rises from 0 to 1 toward a border.
pub fn paint(land: Atlas, stretches: [Stretch]) -> Texture {
  (uncut, cuts, corners) = (land.uncut, gpu.Buffer.of(land.cuts), gpu.Buffer.of(land.corners))
  sampler = Sampler { repeats: false, mipmaps: false }
  graphics.create_texture_by_drawing(504, 354, transparent, sampler: sampler, (edit pass) => {
    pass.camera = Camera2d { top_left: island.top_left, size: island.size }
    pass.fill_with_alpha(:replace, pixel => {
      country = atlas.country_among(uncut, cuts.items(), corners.items(), pixel.position_2d())
      nations.land_color(country).with_alpha(0)
    })

    pass.draw_quads(
      gpu.Buffer.of(stretches),
      :max,
      piece => Quad.stroke(piece.from, piece.to, band_width),
      (pixel, piece) => black.with_alpha(1 - distance(pixel.position_2d(), piece) / band_width),
    )
  })
}

pub fn uv(at: Vec2) -> Vec2 { (at - island.top_left) / island.size }

fn distance(at: Vec2, piece: Stretch) -> F32 {
  run = piece.to - piece.from
  (at - piece.from - run * saturate((at - piece.from).dot(run) / run.length_squared())).length()
}
