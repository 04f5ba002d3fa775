// The shader for the sea and the land, which are colored like a page of an old school atlas.
import shading { Rgb, Rgba, Vec2, abs, fract, noise, saturate, smoothstep, srgb, vec2, white }
import ../map/island

pub const deep_sea: Rgb = srgb(0x2f7f95)
const shallows: Rgb = srgb(0x86d0cb)
const cliff: Rgb = srgb(0xb08a5e)
const coastline: Rgb = srgb(0x4a4038)

// The island is seen a little from the south, so a cliff this high shows below its coast.
const cliff_height = 1.3

// `holder` is the territory picture's color here, and `blur` is the size of a pixel.
pub fn color_at(at: Vec2, holder: Rgba, time: F32, blur: F32) -> Rgb {
  inland = island.inland(at)
  var color = land(at, inland, holder)
  if inland < blur {
    color = color.mix(shore(at, time, blur), smoothstep(blur, -blur, inland))
  }

  color = color.mix(coastline, 0.75 * smoothstep(0.1 + blur, 0.1 - blur, abs(inland)))
  color * (0.97 + 0.06 * noise(at * 2.7))
}

fn land(at: Vec2, inland: F32, holder: Rgba) -> Rgb {
  slanted = vec2(at.x + at.y * 0.6, at.y * 1.5 - at.x * 0.4)
  height = noise(slanted * 0.06 + 20) * 0.75 + noise(slanted * 0.17) * 0.25
  terraces = smoothstep(0.46, 0.465, height) + smoothstep(0.62, 0.625, height)
  band = max(holder.a, saturate(1 - inland / 4) * 0.6)

  // Raising a color to a power deepens it, as more coats of the same watercolor would.
  coats = 0.9 + terraces * 0.15 + band * band * 2.6
  holder.rgb().map(light => light.pow(coats))
}

fn shore(at: Vec2, time: F32, blur: F32) -> Rgb {
  foot = island.inland(at - vec2(0, cliff_height))
  rock = cliff * (0.75 + 0.4 * noise(at * vec2(1.6, 0.25)))
  sea(at, -foot, time).mix(rock, smoothstep(-blur, blur, foot))
}

fn sea(at: Vec2, offshore: F32, time: F32) -> Rgb {
  swell = noise(at * 0.18 + time * 0.1)
  crest = smoothstep(0.12, 0.03, abs(fract(offshore * 0.42 + time * 0.16 + swell * 0.4) - 0.5))
  surf = crest * smoothstep(7, 0, offshore) * 0.5 + smoothstep(0.9, 0.2, offshore) * 0.6
  glint = smoothstep(0.86, 0.92, noise(at * vec2(0.35, 1.9) + vec2(time * 0.2, 0))) * swell * 0.16
  shallows
    .mix(deep_sea, smoothstep(-2, 13, offshore + swell * 3))
    .mix(white, saturate(surf + glint))
}
