// What the six dyes look like. Each hanging that's drawn by lot has the next palette.
import shading { Rgb, srgb }
import ./cord { Dye }

pub data Color { name: Text, hex: u32 }

// `ground` is the color of the linen behind the cords.
pub data Palette { name: Text, ground: u32, colors: List<Color> }
  where colors.size == cord.dye_count

fn palette(name: Str, ground: u32, colors: [(Str, u32); 6]) -> Palette {
  Palette { name, ground, colors: colors.map(((color, hex)) => Color { name: color, hex }) }
}

pub const all: List<Palette> = [
  palette("Carnival", 0x1b2238, [
    ("pink", 0xec5f9b), ("red", 0xe8402f), ("gold", 0xf9b120),
    ("cream", 0xf8eed6), ("teal", 0x1fb5a6), ("blue", 0x3a6fe0),
  ]),
  palette("Orchard", 0x142422, [
    ("plum", 0x93408f), ("cherry", 0xd7304a), ("apricot", 0xfa9448),
    ("blossom", 0xfde4dc), ("pear", 0xc9d64a), ("leaf", 0x3f9e5a),
  ]),
  palette("Harbor", 0x2a2430, [
    ("navy", 0x2f55b0), ("sky", 0x62b6ee), ("foam", 0xf0f8f4),
    ("mint", 0x55d3a5), ("sand", 0xf0cb7e), ("coral", 0xf66d55),
  ]),
  palette("Dusk", 0x1d1a2b, [
    ("violet", 0x6f4bd8), ("orchid", 0xcf62d6), ("flame", 0xfb6a4a),
    ("amber", 0xfcc04c), ("moon", 0xf6f0e4), ("ice", 0x8fc8f2),
  ]),
]

// A position in `all`.
pub type PaletteNumber = Int where 0 <= it < all.size

pub fn Palette.rgb(self, dye: Dye) -> Rgb { srgb(@colors[dye].hex) }

pub fn Palette.rgbs(self) -> List<Rgb> { @colors.map(color => srgb(color.hex)) }
