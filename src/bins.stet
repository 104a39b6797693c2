// One storage bin.

pub const outlet_count = 24  // The spout's outlets, each of which can have a bin below it.
const max_capacity = 1_000_000_000

pub type BinId = Int where 1 <= it <= outlet_count
pub type Capacity = Int where 1 <= it <= max_capacity  // In kilograms.

pub data Bin { capacity: Capacity }

pub fn Bin.new(capacity: Capacity) -> Bin { Bin { capacity } }
