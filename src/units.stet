// The model counts in whole numbers, so that ledgers balance exactly and every machine makes the
// same calendar.

// A depth of water, in micrometres.
pub type Water = Int where it >= 0

// An amount of oil.
pub type Millilitres = Int where it >= 0

pub type Fraction = Decimal(3) where 0 <= it <= 1

pub fn fraction_of(water: Water, fraction: Fraction) -> Water { water * fraction.units / 1000 }
