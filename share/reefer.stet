// What can ride together in one refrigerated trailer. The server decides by this file, and the page
// explains by it.

pub const coldest = -30
pub const warmest = 30

// That's a double-decked trailer of Euro pallets.
pub const max_pallets = 66

// A form shows the message that follows each `where`.
pub type Degrees = Int where coldest <= it <= warmest, "Enter a whole degree from −30 to 30."
pub type Pallets = Int where 1 <= it <= max_pallets, "Enter a whole number from 1 to 66."

// Both ends are included, so 2 to 4 and 4 to 8 share one degree.
pub data Range { low: Degrees, high: Degrees }
  where low <= high, "The lowest temperature can't be above the highest."

pub type Odor = neutral | gives | absorbs

// A trailer as its dispatcher posts it. The range and the odor allow for the carrier's own freight,
// which fills the rest of it.
pub data Trailer { spaces: Pallets, range: Range, odor: Odor }
