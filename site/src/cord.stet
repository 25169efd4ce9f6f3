// A cord, which is the same from the bar to its end.

pub const dye_count = 6

// A position in the palette. The rules never need to know what a dye looks like.
pub type Dye = Int where 0 <= it < dye_count

// `length` is counted in rows. Each row uses one unit of it, whether the cord crosses or not.
pub data Cord { id: Size, dye: Dye, length: Size }

pub fn Cord.reaches(self, row: Int) -> Bool {
  claim result == (@length - row >= 1)

  row < @length
}
