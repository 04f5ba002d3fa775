// The colors that several drawings share.
import shading { Rgb, srgb }

pub const plaster: Rgb = srgb(0xfff6e0)
pub const stone: Rgb = srgb(0xb4aca4)
pub const dark_wood: Rgb = srgb(0x6b4630)
pub const pale_wood: Rgb = srgb(0xd9a864)
pub const gold: Rgb = srgb(0xffcf33)
pub const skin: Rgb = srgb(0xeab890)
pub const club_blue: Rgb = srgb(0x1b2f73)
