// The wall that the cords hang on. Everything on it is measured in cord spacings, which is how far
// apart two neighbors lie in a band. The bar is at y = 0, and y runs down.

pub const width = 380.0
pub const row_height = 1.25

pub fn y_of(row: Int) -> F64 { F64(row) * row_height }

pub fn row_at(y: F64) -> Int { (y / row_height).round().to_int_clamped(-100_000, 100_000) }
