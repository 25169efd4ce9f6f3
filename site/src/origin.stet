// All that settles a hanging before anyone has tapped it.
import ./hanging { Hanging }
import ./palette { PaletteNumber }
import ./threading { Threading }
import ./warp

// The page opens on a hanging that's already well begun. Later ones start near the bar.
const first_head_start = 70
const later_head_start = 10

pub type Cords = first_lot | later_lot | threaded(Threading)

// The hanging that the page opens on always has the first palette.
pub data Origin { seed: u16, palette: PaletteNumber, cords: Cords }
  where cords != :first_lot or palette == 0

pub fn Origin.is_threaded(self) -> Bool { @cords is :threaded(_) }

// If a person threaded the cords, these are the ones that hang.
pub spec fn Origin.is_kept_by(self, hanging: Hanging) -> Bool {
  if @cords is :threaded(threading) {
    hanging.cloth.hung.map(cord => (Int(cord.dye), Int(cord.length))) == threading.order()
  }
}

// The hanging as it's first shown.
pub fn Origin.begun(self) -> Hanging {
  claim @is_kept_by(result) and result.cloth.promises.is_empty()

  var hanging = match @cords {
    :threaded(threading) => Hanging.threaded(@seed, threading)
    :first_lot | :later_lot => Hanging(@seed)
  }

  head_start = if @cords == :first_lot { first_head_start } else { later_head_start }
  for _ in 0..head_start { hanging.plait() }

  hanging
}

// No cord is longer than this many rows.
pub fn Origin.longest(self) -> Int {
  :threaded(threading) = @cords else return warp.longest
  threading.bands.map(band => Int(band.length)).max() else panic("a threading has a band")
}

// The next seed's cords, in the next palette.
pub fn Origin.next(self) -> Origin {
  Origin { seed: @seed +% 1, palette: (@palette + 1) % palette.all.size, cords: :later_lot }
}
