// Each trout has a color of its own, which marks its fins and all that it does.
import shading { Rgb, srgb }

const palette: [u32; _] = [
  0xff8fb1, 0xffd257, 0x8fe3ff, 0xff9d5c, 0xc9a6ff, 0xbdf26e, 0xff7570,
  0x7dffd2, 0xfff3d1, 0xf58cf0, 0x8fadff, 0xffc2a0, 0xe9ff8a,
]

pub fn hex_of(trout: Int) -> u32 { palette[trout.floor_mod(palette.size)] }

pub fn of(trout: Int) -> Rgb { srgb(hex_of(trout)) }
