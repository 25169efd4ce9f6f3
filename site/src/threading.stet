// Cords that a person has chosen. A Threading that's outside the limits can't be made.
import ./cord { Cord, Dye }

pub const most_bands = 12
pub const most_cords = 240
pub const narrowest = 4
pub const widest = 40
pub const shortest = 200
pub const longest = 820

pub type Width = Int where narrowest <= it <= widest
pub type Length = Int where shortest <= it <= longest

// The cords of a band, from left to right. They're all cut to `length` rows.
pub data Bundle { dyes: List<Dye>, length: Length } where narrowest <= dyes.size <= widest

pub data Threading { bands: List<Bundle>, is_strewn: Bool }
  where 1 <= bands.size <= most_bands and bands.sum(band => band.dyes.size) <= most_cords

// The dye and the length of each cord, from left to right.
pub spec fn Threading.order(self) -> [(Int, Int)] {
  @bands.flat_map(band => band.dyes.map(dye => (Int(dye), Int(band.length))))
}

pub fn Threading.cut(self) -> List<Cord> {
  claim result.map(cord => (Int(cord.dye), Int(cord.length))) == @order()

  // Routes and drawing know a cord by its id.
  claim every k, cord in result { cord.id == k }

  var cords = List<Cord>()
  for band in @bands {
    for dye in band.dyes {
      cords.push(Cord { id: cords.size, dye, length: band.length })
    }
  }

  cords
}
