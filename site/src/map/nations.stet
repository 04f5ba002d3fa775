// The countries' names and colors.
import shading { Rgb, srgb }
import ../rules/units { Country, most_countries }

// `flag` is the strong color of a country's roofs and stripes, and `land` is that of its ground.
pub table Nation | title: Str | flag: u32 | land: u32 {
  verdany        | "Verdany"  | 0x0c9a6c  | 0xbfe0a0
  rubria         | "Rubria"   | 0xe2432c  | 0xf6c9a8
  azuria         | "Azuria"   | 0x2a6fdb  | 0xb9d8ee
  saffrony       | "Saffrony" | 0xf5c211  | 0xf5e6a0
  violand        | "Violand"  | 0x8a45cf  | 0xd8c6ec
  rosany         | "Rosany"   | 0xf56fb5  | 0xf8d0dc
  glacia         | "Glacia"   | 0x2fcbe0  | 0xc4f0e6
  slatia         | "Slatia"   | 0x4a5463  | 0xd3d5cf
}

expect Nation.all.size == most_countries

const flags: List<Rgb> = Nation.all.map(nation => srgb(nation.flag))
const lands: List<Rgb> = Nation.all.map(nation => srgb(nation.land))

pub fn title(country: Country) -> Str { Nation.all[country].title }

pub fn color(country: Country) -> Rgb { flags[country] }

pub fn land_color(country: Country) -> Rgb { lands[country] }
