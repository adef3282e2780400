// Lengths on paper. They're exact, and all in the one unit that the paper file names.

// Five places hold a thirty-second of an inch.
pub type Measure = Decimal(5)

// The upper limit is ten meters in millimeters, and keeps a product of two lengths inside an Int.
pub type Length = Measure where 0 < it <= 10_000
pub type Margin = Measure where 0 <= it <= 10_000

// The size of a finished print, with its picture upright.
pub data PrintSize { width: Length, height: Length }
