// A threading while it's being edited, when it may be outside the limits.
import ./cord { Dye }
import ./origin { Origin }
import ./palette { PaletteNumber }
import ./threading { Bundle, Length, Threading, Width }
import ./warp

// Cords that were drawn by lot have many lengths, and their bands are given this one.
const usual_length = 600

type Dyes = List<Dye> where threading.narrowest <= it.size <= threading.widest

// One band. `width` and `length` are as they were typed. `kept` has the cords as they were before
// the width was, so that typing the 4 of 40 loses none.
pub data Strip { key id: Int, kept: Dyes, width: Text, length: Text }

fn Strip.new(id: Int, band: Bundle) -> Strip {
  Strip { id, kept: band.dyes, width: "{band.dyes.size}", length: "{band.length}" }
}

pub fn Strip.valid_width(self) -> Width? { Width.of(try @width.to_int()) }
pub fn Strip.valid_length(self) -> Length? { Length.of(try @length.to_int()) }

// The cords that show. They're added or removed on the right, and new ones match the last.
pub fn Strip.dyes(self) -> Dyes {
  claim result.size == (@valid_width() else @kept.size)
  claim every k, dye in result {
    dye == @kept[if k < @kept.size { k } else { @kept.size - 1 }]
  }

  List.filled_by(@valid_width() else @kept.size, k => @kept[min(k, @kept.size - 1)])
}

// Makes the width final, once it has been typed.
pub fn Strip.settle(edit self) { @kept = @dyes() }

pub fn Strip.color(edit self, position: Size, dye: Dye) {
  require position < @dyes().size
  claim @dyes().size == old @dyes().size
  claim every k, was in old @dyes() {
    @dyes()[k] == if k == position { dye } else { was }
  }

  @settle()
  @kept[position] = dye
}

// Reflects the left half onto the right.
pub fn Strip.mirror(edit self) {
  claim @dyes().size == old @dyes().size
  claim every k, was in old @dyes() {
    if 2 * k < @dyes().size { @dyes()[k] == was and @dyes()[@dyes().size - 1 - k] == was }
  }

  dyes = @dyes()
  @kept = List.filled_by(dyes.size, k => dyes[min(k, dyes.size - 1 - k)])
}

pub data Sketch { palette: PaletteNumber, strips: List<Strip>, is_strewn: Bool }

// The cords as they were hung. `hung` has them from left to right.
pub fn Sketch.new(origin: Origin, hung: [cord.Cord]) -> Sketch {
  hung_as = if origin.cords is :threaded(own) { own } else { by_lot(hung) }
  strips = List.filled_by(hung_as.bands.size, b => Strip(b, hung_as.bands[b]))
  Sketch { palette: origin.palette, strips, is_strewn: hung_as.is_strewn }
}

fn by_lot(hung: [cord.Cord]) -> Threading {
  bands = hung.chunks(warp.band_size)
    .map(band => Bundle { dyes: band.map(cord => cord.dye), length: usual_length })
  Threading { bands, is_strewn: true }
}

// Puts a copy of a band just to its right.
pub fn Sketch.duplicate(edit self, position: Size) {
  @strips.insert(position + 1, Strip { ..@strips[position], id: @unused_id() })
}

// Adds a band of one color on the right.
pub fn Sketch.add(edit self, dye: Dye) {
  band = Bundle { dyes: List.filled(warp.band_size, dye), length: usual_length }
  @strips.push(Strip(@unused_id(), band))
}

fn Sketch.unused_id(self) -> Int { (@strips.map(strip => strip.id).max() else 0) + 1 }

pub fn Sketch.cord_count(self) -> Int { @strips.sum(strip => strip.dyes().size) }

// What stops a sketch from being hung. `width` and `length` have the band's position.
pub type Limit = band_count | width(Size) | length(Size) | cord_count

// What would be hung, or fails with a Limit.
pub fn Sketch.threading(self) -> Threading {
  spec has_band_count = 1 <= @strips.size <= 12
  spec has_widths = every strip in @strips { strip.width.to_int() is some(n) and 4 <= n <= 40 }
  spec has_lengths = every strip in @strips { strip.length.to_int() is some(n) and 200 <= n <= 820 }
  claim succeeds == (has_band_count and has_widths and has_lengths and @cord_count() <= 240)
  claim if succeeds {
    result.is_strewn == @is_strewn
      and result.bands.size == @strips.size
      and every b, strip in @strips {
        result.bands[b].dyes == strip.dyes() and strip.length.to_int() == result.bands[b].length
      }
  }

  // The limit that's named is one that's broken.
  claim if fails Limit.band_count { not has_band_count }
  claim if fails Limit.width(b) { b < @strips.size and @strips[b].valid_width() is none }
  claim if fails Limit.length(b) { b < @strips.size and @strips[b].valid_length() is none }
  claim if fails Limit.cord_count { @cord_count() > 240 }

  if not (1 <= @strips.size <= threading.most_bands) { fail Limit.band_count }
  var bands = List<Bundle>()
  for b, strip in @strips {
    if strip.valid_width() is none { fail Limit.width(b) }
    bands.push(Bundle {
      dyes: strip.dyes(),
      length: strip.valid_length() else fail Limit.length(b),
    })
  }

  if @cord_count() > threading.most_cords { fail Limit.cord_count }
  Threading { bands, is_strewn: @is_strewn }
}

// A line of the cutting list. `rows` is none while one of those cords has no length that can be
// cut.
pub data Cut { dye: Dye, cords: Int, rows: Int? }

pub fn Sketch.cutting_list(self) -> List<Cut> {
  List.filled_by(cord.dye_count, dye => @cut_of(dye)).filter(cut => cut.cords > 0)
}

fn Sketch.cut_of(self, dye: Dye) -> Cut {
  is_known = @strips.all(strip => strip.count_of(dye) == 0 or strip.valid_length() is not none)
  rows = @strips.sum(strip => strip.count_of(dye) * (strip.valid_length() else 0))
  Cut {
    dye,
    cords: @strips.sum(strip => strip.count_of(dye)),
    rows: if is_known { rows } else { none },
  }
}

fn Strip.count_of(self, dye: Dye) -> Int { @dyes().count(other => other == dye) }
